package main

import (
	"fmt"
	"html"
	"net/http"
	"net/http/httptest"
	"net/url"
	"strings"
	"sync/atomic"
	"testing"
)

// pages is a web that serves a 200 with this body for each address, or a 404 if that's empty.
type pages func(address *url.URL) string

func (body pages) RoundTrip(request *http.Request) (*http.Response, error) {
	recorder := httptest.NewRecorder()
	if text := body(request.URL); text != "" {
		recorder.WriteString(text)
	} else {
		recorder.WriteHeader(http.StatusNotFound)
	}
	return recorder.Result(), nil
}

func must[T any](value T, err error) T {
	if err != nil {
		panic(err)
	}
	return value
}

func fullAddress(r *http.Request) string { return "http://" + r.Host + r.RequestURI }

func TestAnOutageNoticeThatQuotesItsAddressGoesToAPerson(t *testing.T) {
	for _, notice := range []string{
		"<h1>Down for maintenance</h1><p>URL is temporarily unavailable.</p>",
		"<h1>Down for maintenance</h1><p>PATH is temporarily unavailable.</p>",
		"<h1>Access denied</h1><p>Your request for URL was blocked.</p>",
		"<h1>Access denied</h1><p>Your request for PATH was blocked.</p>",
	} {
		t.Run(notice, func(t *testing.T) {
			var isDown atomic.Bool
			d := newDesk(t, func(w http.ResponseWriter, r *http.Request) {
				if isDown.Load() {
					fmt.Fprint(w, strings.NewReplacer("URL", fullAddress(r), "PATH", r.URL.Path).Replace(notice))
				} else {
					newspaper(w, r)
				}
			}, "/story/1", "/story/2")
			d.expect(d.runUntil(20, daily))
			isDown.Store(true)
			d.expect(d.runUntil(100, daily), "day 65: ask-a-person /story/1 all-alike", "day 65: ask-a-person /story/2 all-alike")
		})
	}
}

func TestAnErrorPageThatQuotesItsAddressIsMarkedIfTheHomePageWorks(t *testing.T) {
	d := newDesk(t, besideHomePage(func(r *http.Request) string {
		return fmt.Sprintf("<h1>Not found</h1><p>%s is not here.</p>", fullAddress(r))
	}), "/story/1")
	d.expect(d.runUntil(100, daily), "day 14: mark-dead /story/1")
}

// If the home page isn't reported like the rest, an outage is taken for a site with missing pages.
func TestANoticeIsTheSameAtEveryAddressOfItsSite(t *testing.T) {
	notices := []string{
		"QUOTE", "<p>QUOTE is down.</p>", "<p>We can't show QUOTE.</p>", "<p>Down:<b>QUOTE</b>Sorry</p>",
		`<p>"QUOTE" (QUOTE), &quot;QUOTE&quot; or “QUOTE”?</p>`, "<p>您请求的QUOTE暂时不可用。</p>",
		"Home / Help / QUOTE / Down", "QUOTE is down. Call 24/7 and/or see https://help.example/ or /help.",
		`<a href="QUOTE">Try again</a>`, `<img src="down.png" alt="QUOTE"/>`,
	}
	quotings := []func(*url.URL) string{
		func(*url.URL) string { return "it" },
		(*url.URL).String,
		(*url.URL).RequestURI,
		(*url.URL).EscapedPath,
		func(a *url.URL) string { return a.Path },
		func(a *url.URL) string { return a.Host + a.RequestURI() },
		func(a *url.URL) string { return html.EscapeString(a.String()) },
		func(a *url.URL) string { return "http://backend:8080" + a.RequestURI() },
		func(a *url.URL) string { return "https://www.news.example/" + a.RequestURI() },
	}
	paths := []string{"/", "/?p=8&q=it's", "/story/1", "/story/", "/view?id=5&x=/", "/Z%C3%BCrich", "/a%20b.pdf"}
	for _, notice := range notices {
		for _, quote := range quotings {
			site := pages(func(a *url.URL) string { return strings.ReplaceAll(notice, "QUOTE", quote(a)) })
			for _, origin := range []string{"https://news.example", "http://www.news.example:8080"} {
				want := fetch(t.Context(), site, origin+"/link-patrol-probe-0af3")
				for _, path := range paths {
					if fetch(t.Context(), site, origin+path) != want {
						t.Errorf("%s differs, with %q", origin+path, site(must(url.Parse(origin+path))))
					}
				}
			}
		}
	}
}
