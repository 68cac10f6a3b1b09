package main

import (
	"fmt"
	"html"
	"net/http"
	"net/http/httptest"
	"net/url"
	"slices"
	"strings"
	"sync/atomic"
	"testing"
	"time"

	"citationpatrol/patrol"
)

func TestWeeklyRunsAgainstARealServer(t *testing.T) {
	var open atomic.Int32
	d := newDesk(t, func(w http.ResponseWriter, r *http.Request) {
		if open.Add(1) > 1 {
			t.Error("the site has two fetches open")
		}
		defer open.Add(-1)
		time.Sleep(time.Millisecond)
		switch r.URL.Path {
		case "/":
			fmt.Fprint(w, "<h1>Welcome</h1>")
		case "/alive", "/new":
			fmt.Fprint(w, "<p>A story</p>")
		case "/old", "/new.php":
			http.Redirect(w, r, "/new", http.StatusMovedPermanently)
		case "/retired":
			http.Redirect(w, r, "/", http.StatusMovedPermanently)
		case "/gone", "/uncited":
			w.WriteHeader(http.StatusGone)
		default:
			fmt.Fprintf(w, "<p>Sorry, %s wasn't found at %d.</p>", r.URL.Path, time.Now().UnixNano())
		}
	})

	paths := []string{"/alive", "/old", "/new.php", "/retired", "/gone", "/soft"}
	d.cite(append(paths, "/uncited")...)
	got := d.runUntil(1, weekly)
	d.cite(paths...)
	got = append(got, d.runUntil(42, weekly)...)
	slices.Sort(got)
	d.expect(got,
		"day 16: ask-a-person /old /new unconfirmed-move",
		"day 16: mark-dead /gone",
		"day 16: mark-dead /soft",
		"day 16: update /new.php /new",
		"day 32: ask-a-person /retired home-redirect",
	)
}

func TestAPrivateAddressIsNotFetched(t *testing.T) {
	server := httptest.NewServer(http.HandlerFunc(func(http.ResponseWriter, *http.Request) {
		t.Error("the server was reached")
	}))
	defer server.Close()
	if got := fetch(t.Context(), newTransport(false), server.URL); got != (patrol.Blocked{}) {
		t.Errorf("got %#v, want Blocked", got)
	}
}

func TestAWallThatClaimsSuccessIsBlocked(t *testing.T) {
	for body, want := range map[string]bool{
		`Please sign in. <input type="password">`:                       true,
		`<div class="g-recaptcha"></div> Are you a robot?`:              true,
		strings.Repeat("A long story. ", 100) + `<input type=password>`: false,
		`Sorry, that page wasn't found.`:                                false,
	} {
		server := httptest.NewServer(http.HandlerFunc(func(w http.ResponseWriter, _ *http.Request) {
			fmt.Fprint(w, body)
		}))
		if got := fetch(t.Context(), newTransport(true), server.URL); (got == patrol.Blocked{}) != want {
			t.Errorf("%.40q: got %#v", body, got)
		}
		server.Close()
	}
}

func TestRetryAfter(t *testing.T) {
	now := time.Date(2027, 1, 4, 0, 0, 0, 0, time.UTC)
	for header, want := range map[string]time.Duration{
		"":                              0,
		"soon":                          0,
		"120":                           2 * time.Minute,
		"99999999999999999999":          (1<<32 - 1) * time.Second,
		"Mon, 04 Jan 2027 01:00:00 GMT": time.Hour,
	} {
		if got := retryAfter(header, now); got != want {
			t.Errorf("%q: got %v, want %v", header, got, want)
		}
	}
}

// besideHomePage serves a working home page, and a 200 with this body at every other address.
func besideHomePage(body func(*http.Request) string) http.HandlerFunc {
	return func(w http.ResponseWriter, r *http.Request) {
		if r.URL.Path == "/" {
			fmt.Fprint(w, "<h1>Welcome</h1>")
		} else {
			fmt.Fprint(w, body(r))
		}
	}
}

func TestAScriptDrivenPageGoesToAPerson(t *testing.T) {
	d := newDesk(t, besideHomePage(func(*http.Request) string {
		return `<title>Reader</title><div id="root"></div><script src="/app.js"></script>`
	}), "/story/1")
	d.expect(d.runUntil(42, weekly), "day 32: ask-a-person /story/1 blocked")
}

func TestAPageWithoutWordsIsNotTakenForABlankOne(t *testing.T) {
	d := newDesk(t, besideHomePage(func(r *http.Request) string {
		if r.URL.Path == "/scan" {
			return `<img src="page1.jpg">`
		}
		return ""
	}), "/scan")
	d.expect(d.runUntil(42, weekly))
}

func fetchBody(t *testing.T, path, body string) patrol.Response {
	server := httptest.NewServer(http.HandlerFunc(func(w http.ResponseWriter, _ *http.Request) {
		fmt.Fprint(w, body)
	}))
	defer server.Close()
	return fetch(t.Context(), newTransport(true), server.URL+path)
}

// If two pages that a reader could tell apart are reported alike, one can be marked dead.
func TestPagesThatDifferAreNeverReportedAlike(t *testing.T) {
	contents := []string{
		"", "12 34", "12 35", `<img src="a.jpg">`, `<img src="b.jpg">`, `<iframe src="a.pdf"></iframe>`,
		"Not found", "A story", "一个故事",
	}
	seen := map[patrol.Response]string{}
	for _, content := range contents {
		for _, frame := range []string{"%s", "<html><body>%s</body></html>", "<style>p{}</style>%s"} {
			got := fetchBody(t, "/page", fmt.Sprintf(frame, content))
			if other, ok := seen[got]; (ok && other != content) || got == (patrol.Blocked{}) {
				t.Errorf("%q gives %#v, and so does %q", content, got, other)
			}
			seen[got] = content
		}

		// A script can show anything at all in a page that has next to nothing.
		for _, script := range []string{`<script src="app.js"></script>`, `<SCRIPT>start()</SCRIPT>`} {
			if got := fetchBody(t, "/page", content+script); got != (patrol.Blocked{}) {
				t.Errorf("%q gives %#v, want Blocked", content+script, got)
			}
			article := content + script + strings.Repeat("一个故事", 50)
			if got := fetchBody(t, "/page", article); got == (patrol.Blocked{}) {
				t.Errorf("%q with an article is blocked", content+script)
			}
		}
	}
}

func errorPage(address string) string {
	return "<style>p{color:red}</style><p>Sorry, " + html.EscapeString(address) + " wasn't found.</p>"
}

func TestAnErrorPageThatQuotesItsAddressIsMarkedDead(t *testing.T) {
	d := newDesk(t, besideHomePage(func(r *http.Request) string { return errorPage(r.RequestURI) }), "/view?id=5&lang=en")
	d.expect(d.runUntil(42, weekly), "day 16: mark-dead /view?id=5&lang=en")
}

func TestAnErrorPageIsTheSameAtEveryAddress(t *testing.T) {
	want := fetchBody(t, "/probe", errorPage("/probe"))
	for _, path := range []string{"/a/b.pdf", "/p", "/s", "/style", "/it's", "/a%20b", "/Z%C3%BCrich", "/a&b"} {
		for _, query := range []string{"", "?id=5", "?id=5&q=it's"} {
			decoded, _ := url.PathUnescape(path)
			for _, quoted := range []string{path + query, path, decoded} {
				if fetchBody(t, path+query, errorPage(quoted)) != want {
					t.Errorf("the page for %s differs if it quotes %s", path+query, quoted)
				}
			}
		}
	}
}

// Each site rests for a gap after a restore, so a run that's no longer could never visit one.
func TestARunThatIsTooShortToFetchIsRefused(t *testing.T) {
	d := newDesk(t, newspaper)
	d.policy.SiteGap = 15 * time.Minute
	for minutes, isRefused := range map[time.Duration]bool{-1: true, 10: true, 15: true, 16: false} {
		d.limit = minutes * time.Minute
		if err := d.runOnce(); (err != nil) != isRefused {
			t.Errorf("for %d minutes: got %v", minutes, err)
		}
	}
}

func TestALinkThatIsLeftOutOfOneRunLosesItsEvidence(t *testing.T) {
	d := newDesk(t, newspaper, "/story/3")
	d.expect(d.runUntil(10, daily))
	d.cite()
	d.expect(d.runUntil(11, daily))
	d.cite("/story/3")
	d.expect(d.runUntil(40, daily), "day 25: mark-dead /story/3")
}
