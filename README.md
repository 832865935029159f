# Shirt carousel

Drives an order through a simulated rotating screen printing press. jobs/team-shirts.job is a sample job.
