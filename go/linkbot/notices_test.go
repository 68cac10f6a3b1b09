package main

import (
	"fmt"
	"html"
	"net/http"
	"net/http/httptest"
	"net/url"
	"slices"
	"strings"
	"testing"
	"time"

	"citationpatrol/patrol"
)

// pages is a web that serves a 200 with this body for each address, or a 404 if that's empty.
type pages func(address *url.URL) string

func (body pages) RoundTrip(request *http.Request) (*http.Response, error) {
	recorder := httptest.NewRecorder()
	if text := body(request.URL); text != "" {
		recorder.WriteString(text)
	} else {
		recorder.WriteHeader(http.StatusNotFound)
	}
	return recorder.Result(), nil
}

func must[T any](value T, err error) T {
	if err != nil {
		panic(err)
	}
	return value
}

// dailyRuns reads the pages as linkbot does, for ten minutes on each of 100 days, and returns the
// instructions.
func dailyRuns(t *testing.T, links []string, web func(day int) pages) []string {
	start := time.Date(2027, 1, 4, 0, 0, 0, 0, time.UTC)
	p := must(patrol.New(patrol.DefaultPolicy()))
	defer func() { p.Close() }()
	for _, link := range links {
		must(p.Add(link, start))
	}

	var given []string
	for day := range 100 {
		began, snapshot := start.AddDate(0, 0, day), must(p.Save())
		p.Close()
		p = must(patrol.Restore(snapshot, patrol.DefaultPolicy(), began))
		for now, _, _ := p.NextFetchTime(); now.Sub(began) < 10*time.Minute; now, _, _ = p.NextFetchTime() {
			job := must(p.NextFetch(now))
			for _, i := range must(p.Report(job.Ticket, fetch(t.Context(), web(day), job.URL), now)) {
				given = append(given, strings.TrimSpace(fmt.Sprintf("day %d: %s %s %s", day, i.Action, i.Link, i.Reason)))
			}
		}
	}
	return given
}

func workingSite(address *url.URL) string {
	return map[string]string{"/": "Welcome", "/story/1": "A flood", "/story/2": "A fire"}[address.Path]
}

func TestAnOutageNoticeThatQuotesItsAddressGoesToAPerson(t *testing.T) {
	links := []string{"https://news.example/story/1", "https://news.example/story/2"}
	want := []string{
		"day 65: ask-a-person https://news.example/story/1 all-alike",
		"day 65: ask-a-person https://news.example/story/2 all-alike",
	}
	for _, notice := range []string{
		"<h1>Down for maintenance</h1><p>URL is temporarily unavailable.</p>",
		"<h1>Down for maintenance</h1><p>PATH is temporarily unavailable.</p>",
		"<h1>Access denied</h1><p>Your request for URL was blocked.</p>",
		"<h1>Access denied</h1><p>Your request for PATH was blocked.</p>",
	} {
		got := dailyRuns(t, links, func(day int) pages {
			if day < 20 {
				return workingSite
			}
			return func(address *url.URL) string {
				return strings.NewReplacer("URL", address.String(), "PATH", address.Path).Replace(notice)
			}
		})
		if !slices.Equal(got, want) {
			t.Errorf("%s: got %q, want %q", notice, got, want)
		}
	}
}

func TestAnErrorPageThatQuotesItsAddressIsMarkedIfTheHomePageWorks(t *testing.T) {
	got := dailyRuns(t, []string{"https://news.example/story/1"}, func(int) pages {
		return func(address *url.URL) string {
			if address.Path == "/" {
				return "Welcome"
			}
			return fmt.Sprintf("<h1>Not found</h1><p>%s is not here.</p>", address)
		}
	})
	if want := []string{"day 14: mark-dead https://news.example/story/1"}; !slices.Equal(got, want) {
		t.Errorf("got %q, want %q", got, want)
	}
}

// If the home page isn't reported like the rest, an outage is taken for a site with missing pages.
func TestANoticeIsTheSameAtEveryAddressOfItsSite(t *testing.T) {
	notices := []string{
		"QUOTE", "<p>QUOTE is down.</p>", "<p>We can't show QUOTE.</p>", "<p>Down:<b>QUOTE</b>Sorry</p>",
		`<p>"QUOTE" (QUOTE), &quot;QUOTE&quot; or “QUOTE”?</p>`, "<p>您请求的QUOTE暂时不可用。</p>",
		"Home / Help / QUOTE / Down", "QUOTE is down. Call 24/7 and/or see https://help.example/ or /help.",
		`<a href="QUOTE">Try again</a>`, `<img src="down.png" alt="QUOTE"/>`,
	}
	quotings := []func(*url.URL) string{
		func(*url.URL) string { return "it" },
		(*url.URL).String,
		(*url.URL).RequestURI,
		(*url.URL).EscapedPath,
		func(a *url.URL) string { return a.Path },
		func(a *url.URL) string { return a.Host + a.RequestURI() },
		func(a *url.URL) string { return html.EscapeString(a.String()) },
		func(a *url.URL) string { return "http://backend:8080" + a.RequestURI() },
		func(a *url.URL) string { return "https://www.news.example/" + a.RequestURI() },
	}
	paths := []string{"/", "/?p=8&q=it's", "/story/1", "/story/", "/view?id=5&x=/", "/Z%C3%BCrich", "/a%20b.pdf"}
	for _, notice := range notices {
		for _, quote := range quotings {
			site := pages(func(a *url.URL) string { return strings.ReplaceAll(notice, "QUOTE", quote(a)) })
			for _, origin := range []string{"https://news.example", "http://www.news.example:8080"} {
				want := fetch(t.Context(), site, origin+"/link-patrol-probe-0af3")
				for _, path := range paths {
					if fetch(t.Context(), site, origin+path) != want {
						t.Errorf("%s differs, with %q", origin+path, site(must(url.Parse(origin+path))))
					}
				}
			}
		}
	}
}
