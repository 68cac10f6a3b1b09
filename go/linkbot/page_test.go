package main

import (
	"fmt"
	"html"
	"net/http"
	"net/http/httptest"
	"net/url"
	"strings"
	"sync/atomic"
	"testing"

	"citationpatrol/patrol"
)

func fetchBody(t *testing.T, path, body string) patrol.Response {
	server := httptest.NewServer(http.HandlerFunc(func(w http.ResponseWriter, _ *http.Request) {
		fmt.Fprint(w, body)
	}))
	defer server.Close()
	return fetch(t.Context(), newTransport(true), server.URL+path)
}

func TestAWallThatClaimsSuccessIsBlocked(t *testing.T) {
	for body, want := range map[string]bool{
		`Please sign in. <input type="password">`:                       true,
		`<div class="g-recaptcha"></div> Are you a robot?`:              true,
		strings.Repeat("A long story. ", 100) + `<input type=password>`: false,
		`Sorry, that page wasn't found.`:                                false,
	} {
		if got := fetchBody(t, "", body); (got == patrol.Blocked{}) != want {
			t.Errorf("%.40q: got %#v", body, got)
		}
	}
}

// besideHomePage serves a working home page, and a 200 with this body at every other address.
func besideHomePage(body func(*http.Request) string) http.HandlerFunc {
	return func(w http.ResponseWriter, r *http.Request) {
		if r.URL.Path == "/" {
			fmt.Fprint(w, "<h1>Welcome</h1>")
		} else {
			fmt.Fprint(w, body(r))
		}
	}
}

func TestAScriptDrivenPageGoesToAPerson(t *testing.T) {
	d := newDesk(t, besideHomePage(func(*http.Request) string {
		return `<title>Reader</title><div id="root"></div><script src="/app.js"></script>`
	}), "/story/1")
	d.expect(d.runUntil(42, weekly), "day 32: ask-a-person /story/1 blocked")
}

func TestAPageWithoutWordsIsNotTakenForABlankOne(t *testing.T) {
	d := newDesk(t, besideHomePage(func(r *http.Request) string {
		if r.URL.Path == "/scan" {
			return `<img src="page1.jpg">`
		}
		return ""
	}), "/scan")
	d.expect(d.runUntil(42, weekly))
}

// If two pages that a reader could tell apart are reported alike, one can be marked dead.
func TestPagesThatDifferAreNeverReportedAlike(t *testing.T) {
	contents := []string{
		"", "12 34", "12 35", `<img src="a.jpg">`, `<img src="b.jpg">`, `<iframe src="a.pdf"></iframe>`,
		"Not found", "A story", "一个故事",
	}
	seen := map[patrol.Response]string{}
	for _, content := range contents {
		for _, frame := range []string{"%s", "<html><body>%s</body></html>", "<style>p{}</style>%s"} {
			got := fetchBody(t, "/page", fmt.Sprintf(frame, content))
			if other, ok := seen[got]; (ok && other != content) || got == (patrol.Blocked{}) {
				t.Errorf("%q gives %#v, and so does %q", content, got, other)
			}
			seen[got] = content
		}

		// A script can show anything at all in a page that has next to nothing.
		for _, script := range []string{`<script src="app.js"></script>`, `<SCRIPT>start()</SCRIPT>`} {
			if got := fetchBody(t, "/page", content+script); got != (patrol.Blocked{}) {
				t.Errorf("%q gives %#v, want Blocked", content+script, got)
			}
			article := content + script + strings.Repeat("一个故事", 50)
			if got := fetchBody(t, "/page", article); got == (patrol.Blocked{}) {
				t.Errorf("%q with an article is blocked", content+script)
			}
		}
	}
}

func errorPage(address string) string {
	return "<style>p{color:red}</style><p>Sorry, " + html.EscapeString(address) + " wasn't found.</p>"
}

func TestAnErrorPageThatQuotesItsAddressIsMarkedDead(t *testing.T) {
	d := newDesk(t, besideHomePage(func(r *http.Request) string { return errorPage(r.RequestURI) }), "/view?id=5&lang=en")
	d.expect(d.runUntil(42, weekly), "day 16: mark-dead /view?id=5&lang=en")
}

func TestAnErrorPageIsTheSameAtEveryAddress(t *testing.T) {
	want := fetchBody(t, "/probe", errorPage("/probe"))
	for _, path := range []string{"/a/b.pdf", "/p", "/s", "/style", "/it's", "/a%20b", "/Z%C3%BCrich", "/a&b"} {
		for _, query := range []string{"", "?id=5", "?id=5&q=it's"} {
			decoded, _ := url.PathUnescape(path)
			for _, quoted := range []string{path + query, path, decoded} {
				if fetchBody(t, path+query, errorPage(quoted)) != want {
					t.Errorf("the page for %s differs if it quotes %s", path+query, quoted)
				}
			}
		}
	}
}

func fullAddress(r *http.Request) string { return "http://" + r.Host + r.RequestURI }

func TestAnOutageNoticeThatQuotesItsAddressGoesToAPerson(t *testing.T) {
	for _, notice := range []string{
		"<h1>Down for maintenance</h1><p>URL is temporarily unavailable.</p>",
		"<h1>Down for maintenance</h1><p>PATH is temporarily unavailable.</p>",
		"<h1>Access denied</h1><p>Your request for URL was blocked.</p>",
		"<h1>Access denied</h1><p>Your request for PATH was blocked.</p>",
	} {
		t.Run(notice, func(t *testing.T) {
			var isDown atomic.Bool
			d := newDesk(t, func(w http.ResponseWriter, r *http.Request) {
				if isDown.Load() {
					fmt.Fprint(w, strings.NewReplacer("URL", fullAddress(r), "PATH", r.URL.Path).Replace(notice))
				} else {
					newspaper(w, r)
				}
			}, "/story/1", "/story/2")
			d.expect(d.runUntil(20, daily))
			isDown.Store(true)
			d.expect(d.runUntil(100, daily), "day 65: ask-a-person /story/1 all-alike", "day 65: ask-a-person /story/2 all-alike")
		})
	}
}

func TestAnErrorPageThatQuotesItsAddressIsMarkedIfTheHomePageWorks(t *testing.T) {
	d := newDesk(t, besideHomePage(func(r *http.Request) string {
		return fmt.Sprintf("<h1>Not found</h1><p>%s is not here.</p>", fullAddress(r))
	}), "/story/1")
	d.expect(d.runUntil(100, daily), "day 14: mark-dead /story/1")
}

// pages is a web that serves a 200 with this body for each address, or a 404 if that's empty.
type pages func(address *url.URL) string

func (body pages) RoundTrip(request *http.Request) (*http.Response, error) {
	recorder := httptest.NewRecorder()
	if text := body(request.URL); text != "" {
		recorder.WriteString(text)
	} else {
		recorder.WriteHeader(http.StatusNotFound)
	}
	return recorder.Result(), nil
}

// If the home page isn't reported like the rest, an outage is taken for a site with missing pages.
func TestANoticeIsTheSameAtEveryAddressOfItsSite(t *testing.T) {
	notices := []string{
		"QUOTE", "<p>QUOTE is down.</p>", "<p>We can't show QUOTE.</p>", "<p>Down:<b>QUOTE</b>Sorry</p>",
		`<p>"QUOTE" (QUOTE), &quot;QUOTE&quot; or “QUOTE”?</p>`, "<p>您请求的QUOTE暂时不可用。</p>",
		"Home / Help / QUOTE / Down", "QUOTE is down. Call 24/7 and/or see https://help.example/ or /help.",
		`<a href="QUOTE">Try again</a>`, `<img src="down.png" alt="QUOTE"/>`,
	}
	quotings := []func(*url.URL) string{
		func(*url.URL) string { return "it" },
		(*url.URL).String,
		(*url.URL).RequestURI,
		(*url.URL).EscapedPath,
		func(a *url.URL) string { return a.Path },
		func(a *url.URL) string { return a.Host + a.RequestURI() },
		func(a *url.URL) string { return html.EscapeString(a.String()) },
		func(a *url.URL) string { return "http://backend:8080" + a.RequestURI() },
		func(a *url.URL) string { return "https://www.news.example/" + a.RequestURI() },
	}
	paths := []string{"/", "/?p=8&q=it's", "/story/1", "/story/", "/view?id=5&x=/", "/Z%C3%BCrich", "/a%20b.pdf"}
	for _, notice := range notices {
		for _, quote := range quotings {
			site := pages(func(a *url.URL) string { return strings.ReplaceAll(notice, "QUOTE", quote(a)) })
			for _, origin := range []string{"https://news.example", "http://www.news.example:8080"} {
				want := fetch(t.Context(), site, origin+"/link-patrol-probe-0af3")
				for _, path := range paths {
					if fetch(t.Context(), site, origin+path) != want {
						t.Errorf("%s differs, with %q", origin+path, site(must(url.Parse(origin+path))))
					}
				}
			}
		}
	}
}
