// The record of one shirt on the wheel.
part of wheel

// Shirts are numbered from 1 as they're loaded.
pub data Shirt {
  number: Int,
  line: Size,
  received: List<Step> = [],  // without any cooling that it has lost
  wet_seconds: Int = 0,       // how long it has stood still since its oldest wet layer was printed
  has_counted: Bool = false,  // toward a wipe, by being printed on its wet ink

  // For the proofs: the lap that it's on, and where it last lost its cooling, if it ever has.
  lap: ProofOnly<Int> = proof_only(1),
  setback: ProofOnly<Setback?> = proof_only(none),

  // For the proofs: how long each of its layers has stood wet, by a clock of its own.
  wet_layers: ProofOnly<List<Int>> = proof_only([]),
  dried_layers: ProofOnly<List<Int>> = proof_only([]),
}

fn Shirt.has_wet_ink(self) -> Bool { @received.last() is some(:print(_)) }

// Whether the shirt's next step is a color that goes on its wet ink.
fn Shirt.needs_wet_print(self, job: Job) -> Bool {
  @has_wet_ink() and job.recipe.get(@received.size) is some(:print(_))
}

// Only drying ends the wet time, which so goes by the oldest wet layer.
fn Shirt.receive(edit self, step: Step) {
  claim @received == old @received + [step] and keeps_layer_clocks(old self, step, self)
  claim every limit: Int {
    if (old self).is_within_wet_limit(limit) and not (step is :cool and (old self).is_wet()) {
      @is_within_wet_limit(limit)
    }
  }

  @received.push(step)
  match step {
    :print(_) => @wet_layers = proof_only(@wet_layers + [0])
    :dry => {
      @wet_seconds = 0
      @dried_layers = proof_only(@dried_layers + @wet_layers)
      @wet_layers = proof_only([])
    }
    :cool => {}
  }
}

// Takes the latest layer's cooling off the record. Those stops are then the shirt's next steps
// again.
fn Shirt.lose_cooling(edit self, station: Size) {
  claim is_uncooled(old self, station, self)

  while @received.last() is some(:cool) { _ = @received.pop() }
  @setback = proof_only(Setback { visit: Visit { lap: @lap, station }, steps_kept: @received.size })
}
