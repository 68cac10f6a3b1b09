// The numbers that a wiki's administrators choose.

pub const day = 24h

pub data Policy {
  // The least time from the end of one fetch at a site until the start of the next.
  site_gap: Duration = 10s,
  // On how many separate days a link has to fail, or redirect to one place, before it's acted on.
  required_days: Int = 3,
  // The least time from the first of those days to the last.
  evidence_span: Duration = 14 * day,
  // How long until a link that's in question is checked again.
  retry_interval: Duration = 7 * day,
  // How long until any other link is checked again.
  recheck_interval: Duration = 30 * day,
  // How long a link may stay in question before a person is asked about it.
  patience: Duration = 30 * day,
}

// Says what's wrong with the policy, if anything is.
pub fn Policy.flaw(self) -> Text? {
  if @site_gap <= 0s { return "the site gap has to be positive" }
  if @required_days < 2 { return "at least 2 days have to be required" }
  if @evidence_span < 0s { return "the evidence span can't be negative" }

  // A link can't gain evidence more often, so a shorter interval would only pester its site.
  if @retry_interval < day { return "the retry interval has to be at least a day" }
  if @recheck_interval < day { return "the recheck interval has to be at least a day" }
  if @patience < day { return "the patience has to be at least a day" }
  none
}
