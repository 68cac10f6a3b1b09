// What the bot reports about one fetch, and what its status code means.

import ./evidence { Fingerprint }

pub type Response =
  | answer(Answer)
  // The name wasn't found, the connection or its encryption failed, or the fetch timed out.
  | no_answer
  // The bot met a CAPTCHA or a sign-in wall, or robots.txt forbids the fetch.
  | blocked
  // The bot gave up for reasons of its own. The fetch will be handed out again.
  | abandoned

pub data Answer {
  status: Int,
  // The Location header, or empty if there's none.
  location: Text = "",
  fingerprint: Fingerprint = 0,
  // The wait that a Retry-After header asks for, or 0 if there's none.
  retry_after: Duration = 0s,
}

pub type Meaning =
  | success
  | permanent_redirect
  | temporary_redirect
  | gone
  | refused
  | throttled
  | error

pub fn Response.is_page(self) -> Bool { self is :answer(answer) and answer.meaning() is :success }

pub fn Answer.meaning(self) -> Meaning {
  claim (result is :gone) == (@status == 404 or @status == 410)

  match @status {
    // Bot filters send 202 with a challenge, and some sites refuse bots with 999.
    202 | 999 => :refused
    200..=299 | 304 => :success
    301 | 308 => :permanent_redirect
    302 | 303 | 307 => :temporary_redirect
    404 | 410 => :gone
    408 => :error
    429 => :throttled
    400..=499 => :refused
    503 if @retry_after > 0s => :throttled
    else => :error
  }
}
