package main

import (
	"cmp"
	"context"
	"errors"
	"hash/fnv"
	"html"
	"io"
	"net"
	"net/http"
	"net/netip"
	"net/url"
	"regexp"
	"strconv"
	"strings"
	"syscall"
	"time"

	"citationpatrol/patrol"
)

const (
	fetchTimeout = 30 * time.Second
	maxBodyBytes = 1 << 20
)

var (
	errPrivate = errors.New("not a public address")
	errWall    = errors.New("a CAPTCHA, a sign-in form or a script in place of the page")
)

// newTransport refuses private addresses unless they're allowed, since anyone can add a citation.
func newTransport(allowPrivate bool) http.RoundTripper {
	dialer := net.Dialer{Control: func(_, address string, _ syscall.RawConn) error {
		target, err := netip.ParseAddrPort(address)
		if err == nil && !allowPrivate && (!target.Addr().IsGlobalUnicast() || target.Addr().IsPrivate()) {
			return errPrivate
		}
		return err
	}}
	// On a reused connection, Go may repeat a request by itself.
	return &http.Transport{DialContext: dialer.DialContext, DisableKeepAlives: true}
}

// fetch makes exactly one request. An http.Client would follow redirects, out of their sites' turn.
func fetch(ctx context.Context, transport http.RoundTripper, address string) patrol.Response {
	limited, cancel := context.WithTimeout(ctx, fetchTimeout)
	defer cancel()
	answer, err := get(limited, transport, address)
	switch {
	case err == nil:
		return answer
	case ctx.Err() != nil:
		return patrol.Abandoned{}
	case errors.Is(err, errPrivate), errors.Is(err, errWall):
		return patrol.Blocked{}
	default:
		return patrol.NoAnswer{}
	}
}

func get(ctx context.Context, transport http.RoundTripper, address string) (patrol.Answer, error) {
	request, err := http.NewRequestWithContext(ctx, http.MethodGet, address, nil)
	if err != nil {
		return patrol.Answer{}, err
	}
	request.Header.Set("User-Agent", "CitationLinkPatrol/1.0")
	response, err := transport.RoundTrip(request)
	if err != nil {
		return patrol.Answer{}, err
	}
	defer response.Body.Close()
	if response.StatusCode < 100 {
		return patrol.Answer{}, errors.New("not an HTTP status")
	}

	answer := patrol.Answer{
		Status:     response.StatusCode,
		Location:   response.Header.Get("Location"),
		RetryAfter: retryAfter(response.Header.Get("Retry-After"), time.Now()),
	}
	if response.StatusCode/100 == 2 {
		body, err := io.ReadAll(io.LimitReader(response.Body, maxBodyBytes))
		if err != nil {
			return patrol.Answer{}, err
		}
		if isWall(string(body)) || isShell(string(body)) {
			return patrol.Answer{}, errWall
		}
		answer.Fingerprint = fingerprint(string(body), request.URL)
	}
	return answer, nil
}

// retryAfter reads the header's two forms, which are a number of seconds and a date.
func retryAfter(header string, now time.Time) time.Duration {
	// A number that's out of range is read as the largest, which is over a century.
	if seconds, err := strconv.ParseUint(header, 10, 32); err == nil || errors.Is(err, strconv.ErrRange) {
		return time.Duration(seconds) * time.Second
	}
	if date, err := http.ParseTime(header); err == nil {
		return date.Sub(now)
	}
	return 0
}

const markupPattern = `(?is)<script.*?</script>|<style.*?</style>|<[^>]*>`

var (
	markup  = regexp.MustCompile(markupPattern)
	notText = regexp.MustCompile(markupPattern + `|[0-9]+`)
)

var wallSigns = regexp.MustCompile(`(?i)captcha|type=["']?password`)

// isWall spots a CAPTCHA or a sign-in form that's served with a 200, which the patrol would take
// for an error page. A long page with one is probably an article with a form beside it.
func isWall(body string) bool {
	const maxWallWords = 200
	return wallSigns.MatchString(body) && len(words(body)) <= maxWallWords
}

// isShell spots a page that a script has to fill in, which is the same at every address. It counts
// bytes, since some languages have no spaces between words.
func isShell(body string) bool {
	const maxShellBytes = 200
	return strings.Contains(strings.ToLower(body), "<script") &&
		len(strings.Join(words(body), " ")) <= maxShellBytes
}

func words(body string) []string { return strings.Fields(notText.ReplaceAllString(body, " ")) }

// fingerprint hashes a page's words. It leaves out what makes one error page differ from the next:
// markup, numbers and the address that was asked for. With no words, those are all that a page has.
func fingerprint(body string, address *url.URL) uint64 {
	text := withoutAddress(markup.ReplaceAllString(body, " "), address)
	hash := fnv.New64a()
	io.WriteString(hash, cmp.Or(strings.Join(words(text), " "), withoutAddress(body, address)))
	return hash.Sum64()
}

// Any slash that no name follows could be the home page's path. They're left out of every page,
// since a notice has to read the same there as at its site's other addresses.
var bareSlashes = regexp.MustCompile(`/+([^/\w]|$)`)

func withoutAddress(text string, address *url.URL) string {
	var pairs []string
	for _, spelling := range []string{address.RequestURI(), address.EscapedPath(), address.Path} {
		if spelling != "/" {
			pairs = append(pairs, html.EscapeString(spelling), "", spelling, "")
		}
	}
	return bareSlashes.ReplaceAllString(strings.NewReplacer(pairs...).Replace(text), "$1")
}
