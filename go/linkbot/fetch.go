package main

import (
	"context"
	"errors"
	"io"
	"net"
	"net/http"
	"net/netip"
	"strconv"
	"syscall"
	"time"

	"citationpatrol/patrol"
)

const (
	fetchTimeout = 30 * time.Second
	maxBodyBytes = 1 << 20
)

var errPrivate = errors.New("not a public address")

// newTransport refuses private addresses unless they're allowed, since anyone can add a citation.
func newTransport(allowPrivate bool) http.RoundTripper {
	dialer := net.Dialer{Control: func(_, address string, _ syscall.RawConn) error {
		target, err := netip.ParseAddrPort(address)
		if err == nil && !allowPrivate && (!target.Addr().IsGlobalUnicast() || target.Addr().IsPrivate()) {
			return errPrivate
		}
		return err
	}}
	// On a reused connection, Go may repeat a request by itself.
	return &http.Transport{DialContext: dialer.DialContext, DisableKeepAlives: true}
}

// fetch makes exactly one HTTP request. An http.Client would follow redirects, out of their sites' turn.
func fetch(ctx context.Context, transport http.RoundTripper, address string) patrol.Response {
	limited, cancel := context.WithTimeout(ctx, fetchTimeout)
	defer cancel()
	answer, err := get(limited, transport, address)
	switch {
	case err == nil:
		return answer
	case ctx.Err() != nil:
		return patrol.Abandoned{}
	case errors.Is(err, errPrivate), errors.Is(err, errWall):
		return patrol.Blocked{}
	default:
		return patrol.NoAnswer{}
	}
}

func get(ctx context.Context, transport http.RoundTripper, address string) (patrol.Answer, error) {
	request, err := http.NewRequestWithContext(ctx, http.MethodGet, address, nil)
	if err != nil {
		return patrol.Answer{}, err
	}
	request.Header.Set("User-Agent", "CitationLinkPatrol/1.0")
	response, err := transport.RoundTrip(request)
	if err != nil {
		return patrol.Answer{}, err
	}
	defer response.Body.Close()
	if response.StatusCode < 100 {
		return patrol.Answer{}, errors.New("not an HTTP status")
	}

	answer := patrol.Answer{
		Status:     response.StatusCode,
		Location:   response.Header.Get("Location"),
		RetryAfter: retryAfter(response.Header.Get("Retry-After"), time.Now()),
	}
	if response.StatusCode/100 == 2 {
		body, err := io.ReadAll(io.LimitReader(response.Body, maxBodyBytes))
		if err != nil {
			return patrol.Answer{}, err
		}
		answer.Fingerprint, err = readPage(string(body), request.URL)
		if err != nil {
			return patrol.Answer{}, err
		}
	}
	return answer, nil
}

// retryAfter reads the header's two forms, which are a number of seconds and a date.
func retryAfter(header string, now time.Time) time.Duration {
	// A number that's out of range is read as the largest, which is over a century.
	if seconds, err := strconv.ParseUint(header, 10, 32); err == nil || errors.Is(err, strconv.ErrRange) {
		return time.Duration(seconds) * time.Second
	}
	if date, err := http.ParseTime(header); err == nil {
		return date.Sub(now)
	}
	return 0
}
