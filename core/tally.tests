expect Tally { outcomes: 20, failures: 10 }.is_failing(Policy {})
expect not Tally { outcomes: 20, failures: 9 }.is_failing(Policy {})
expect not Tally { outcomes: 19, failures: 19 }.is_failing(Policy {})
expect "{Tally {}.plus(:failure).plus(:success)}" == "1 of 2 failed"
