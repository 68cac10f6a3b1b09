fn meaning_of(status: Int) -> Meaning { Answer { status }.meaning() }

test meaning_of {
  200 => :success
  304 => :success
  301 => :permanent_redirect
  308 => :permanent_redirect
  302 => :temporary_redirect
  404 => :gone
  410 => :gone
  202 => :refused
  401 => :refused
  403 => :refused
  451 => :refused
  999 => :refused
  429 => :throttled
  300 => :error
  408 => :error
  500 => :error
  503 => :error
}

expect Answer { status: 503, retry_after: 1m }.meaning() == :throttled
