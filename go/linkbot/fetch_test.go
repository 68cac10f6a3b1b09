package main

import (
	"net/http"
	"net/http/httptest"
	"testing"
	"time"

	"citationpatrol/patrol"
)

func TestAPrivateAddressIsNotFetched(t *testing.T) {
	server := httptest.NewServer(http.HandlerFunc(func(http.ResponseWriter, *http.Request) {
		t.Error("the server was reached")
	}))
	defer server.Close()
	if got := fetch(t.Context(), newTransport(false), server.URL); got != (patrol.Blocked{}) {
		t.Errorf("got %#v, want Blocked", got)
	}
}

func TestRetryAfter(t *testing.T) {
	now := time.Date(2027, 1, 4, 0, 0, 0, 0, time.UTC)
	for header, want := range map[string]time.Duration{
		"":                              0,
		"soon":                          0,
		"120":                           2 * time.Minute,
		"99999999999999999999":          (1<<32 - 1) * time.Second,
		"Mon, 04 Jan 2027 01:00:00 GMT": time.Hour,
	} {
		if got := retryAfter(header, now); got != want {
			t.Errorf("%q: got %v, want %v", header, got, want)
		}
	}
}
