// The batch of shirts that have been printed on wet ink, and the wipe that ends it.
part of wheel

fn yet_to_count(pallets: [Pallet]) -> Int {
  pallets.count(pallet => pallet is :sound(shirt) and not shirt.has_counted)
}

// Whether another shirt has to wait for a wipe. One that's spoiled before it counts gives up its
// place in the batch.
fn Wheel.is_batch_full(self) -> Bool {
  claim result
    == (@job.wiping is some(wiping) and @batch.size + yet_to_count(@pallets) == wiping.shirts)

  @job.wiping is some(wiping) and @counted + yet_to_count(@pallets) >= wiping.shirts
}

// Returns how many seconds to wipe the screens for, if that's due before the stations fire.
pub fn Wheel.wipe_due(self) -> Seconds? {
  claim if result is some(seconds) {
    @job.wiping is some(wiping) and (@batch.size, seconds) == (wiping.shirts, wiping.seconds)
  }

  // It's due just when there's a shirt to load, and an empty wheel would otherwise wait for ever.
  claim (result is not none)
    == (@is_empty() and not @is_stopping and not @is_filled() and @action_at(0) is none)

  wiping = try @job.wiping
  is_due = @counted == wiping.shirts and @is_empty() and not @is_finished()
  if is_due { wiping.seconds } else { none }
}

// Records that a wipe has ended.
pub fn Wheel.wipe(edit self) {
  proved require @is_empty()

  claim identical(self, Wheel { ..old self, wipes: @wipes, counted: 0, batch: @batch })
  claim @wipes == old @wipes + 1

  @wipes += 1
  @counted = 0
  @batch = proof_only([])
}
