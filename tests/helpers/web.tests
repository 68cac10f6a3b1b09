// A fake web for the other tests.

import ../../src/response { Answer, Response }

// Each route is an address and its response. One that ends in * covers all that begin with the
// rest. The first that matches wins, and anything else is a 404.
pub type Web = List<(Text, Response)>

pub fn respond(web: Web, url: Str) -> Response {
  for (route, response) in web {
    if route == url or (route.strip_suffix("*") is some(prefix) and url.starts_with(prefix)) {
      return response
    }
  }

  code(404)
}

pub fn page(fingerprint: u64) -> Response { :answer(Answer { status: 200, fingerprint }) }

pub fn code(status: Int) -> Response { :answer(Answer { status }) }

pub fn redirect(status: Int, location: Str) -> Response { :answer(Answer { status, location }) }
