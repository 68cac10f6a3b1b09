package main

import (
	"cmp"
	"errors"
	"hash/fnv"
	"html"
	"io"
	"net/url"
	"regexp"
	"strings"
)

var errWall = errors.New("a CAPTCHA, a sign-in form or a script in place of the page")

// readPage returns the fingerprint of a body that was served for this address, or else errWall.
func readPage(body string, address *url.URL) (uint64, error) {
	if isWall(body) || isShell(body) {
		return 0, errWall
	}
	return fingerprint(body, address), nil
}

const markupPattern = `(?is)<script.*?</script>|<style.*?</style>|<[^>]*>`

var (
	markup  = regexp.MustCompile(markupPattern)
	notText = regexp.MustCompile(markupPattern + `|[0-9]+`)
)

var wallSigns = regexp.MustCompile(`(?i)captcha|type=["']?password`)

// isWall spots a CAPTCHA or a sign-in form that's served with a 200, which the patrol would take
// for an error page. A long page with one is probably an article with a form beside it.
func isWall(body string) bool {
	const maxWallWords = 200
	return wallSigns.MatchString(body) && len(words(body)) <= maxWallWords
}

// isShell spots a page that a script has to fill in, which is the same at every address. It counts
// bytes, since some languages have no spaces between words.
func isShell(body string) bool {
	const maxShellBytes = 200
	return strings.Contains(strings.ToLower(body), "<script") &&
		len(strings.Join(words(body), " ")) <= maxShellBytes
}

func words(body string) []string { return strings.Fields(notText.ReplaceAllString(body, " ")) }

// fingerprint hashes a page's words. It leaves out what makes one error page differ from the next:
// markup, numbers and the address that was asked for. With no words, those are all that a page has.
func fingerprint(body string, address *url.URL) uint64 {
	text := withoutAddress(markup.ReplaceAllString(body, " "), address)
	hash := fnv.New64a()
	io.WriteString(hash, cmp.Or(strings.Join(words(text), " "), withoutAddress(body, address)))
	return hash.Sum64()
}

// Any slash that no name follows could be the home page's path. They're left out of every page,
// since a notice has to read the same there as at its site's other addresses.
var bareSlashes = regexp.MustCompile(`/+([^/\w]|$)`)

func withoutAddress(text string, address *url.URL) string {
	var pairs []string
	for _, spelling := range []string{address.RequestURI(), address.EscapedPath(), address.Path} {
		if spelling != "/" {
			pairs = append(pairs, html.EscapeString(spelling), "", spelling, "")
		}
	}
	return bareSlashes.ReplaceAllString(strings.NewReplacer(pairs...).Replace(text), "$1")
}
