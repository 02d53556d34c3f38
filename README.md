# Days Lost to the Sea

Replays an underwater repair through years of wave and current records, to show how long the job
would have taken from each possible starting date. SPEC.md has the brief.
