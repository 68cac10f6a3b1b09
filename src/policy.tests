expect Policy {}.flaw() is none

test "a policy that would be hasty or impolite has a flaw" {
  policy = each(
    Policy { site_gap: 0s },
    Policy { required_days: 1 },
    Policy { evidence_span: -1s },
    Policy { retry_interval: 23h },
    Policy { recheck_interval: 23h },
    Policy { patience: 23h },
  )

  expect policy.flaw() is not none
}
