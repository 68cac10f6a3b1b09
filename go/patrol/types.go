package patrol

import (
	"errors"
	"time"
)

// Policy has the numbers that a wiki's administrators choose. Start from DefaultPolicy.
type Policy struct {
	SiteGap         time.Duration // From the end of one fetch at a site until the next.
	RequiredDays    int           // The separate days of evidence that an edit needs.
	EvidenceSpan    time.Duration // The least time from the first of those days to the last.
	RetryInterval   time.Duration // Until a link that's in question is checked again.
	RecheckInterval time.Duration // Until any other link is checked again.
	Patience        time.Duration // Until a person is asked about a link that stays in question.
}

// Fetch tells the bot to fetch URL once, without following redirects, and then to call Report.
type Fetch struct {
	Ticket int64
	Site   string
	URL    string
}

// Response is how a fetch ended: an Answer, or else NoAnswer, Blocked or Abandoned.
type Response interface{ isResponse() }

// Answer is a server's HTTP response.
type Answer struct {
	Status      int
	Location    string        // The Location header, as it was sent.
	Fingerprint uint64        // A hash of the page's text, without parts that vary between fetches.
	RetryAfter  time.Duration // The wait that a Retry-After header asks for.
}

// NoAnswer means that DNS, the connection or TLS failed, or that the fetch timed out.
type NoAnswer struct{}

// Blocked means that the bot met a CAPTCHA or a sign-in wall, or that robots.txt forbids the fetch.
type Blocked struct{}

// Abandoned means that the bot gave up for reasons of its own. The fetch will be handed out again.
type Abandoned struct{}

func (Answer) isResponse()    {}
func (NoAnswer) isResponse()  {}
func (Blocked) isResponse()   {}
func (Abandoned) isResponse() {}

// Instruction tells the bot what to do about a link.
type Instruction struct {
	Action Action      `json:"action"`
	Link   string      `json:"link"`              // Spelled as it was added.
	NewURL string      `json:"new_url,omitempty"` // Where the link has moved to, if it has.
	Reason Reason      `json:"reason,omitempty"`  // For AskPerson.
	Seen   []time.Time `json:"seen,omitempty"`    // When the evidence for MarkDead or Update was seen.
}

type Action string

const (
	MarkDead  Action = "mark-dead"
	Update    Action = "update"
	AskPerson Action = "ask-a-person"
)

// Reason says why a link needs a person. README.md explains each.
type Reason string

const (
	ReasonBlocked          Reason = "blocked"
	ReasonThrottled        Reason = "throttled"
	ReasonOutage           Reason = "outage"
	ReasonBroken           Reason = "broken"
	ReasonHomeRedirect     Reason = "home-redirect"
	ReasonCatchAllRedirect Reason = "catch-all-redirect"
	ReasonAllAlike         Reason = "all-alike"
	ReasonUnverified       Reason = "unverified"
	ReasonInconsistent     Reason = "inconsistent"
	ReasonContentChanged   Reason = "content-changed"
	ReasonRevived          Reason = "revived"
	ReasonUnconfirmedMove  Reason = "unconfirmed-move"
	ReasonSectionError     Reason = "section-error"
	ReasonUnrecorded       Reason = "unrecorded"
)

// Group has the open questions about one site's links that have one reason, in text order.
type Group struct {
	Site      string
	Reason    Reason
	Questions []Question
}

// Question is one that a person was asked, and that's still open.
type Question struct {
	Link   string    `json:"link"`
	Reason Reason    `json:"reason"`
	Asked  time.Time `json:"asked,omitzero"`    // Zero for ReasonUnrecorded.
	NewURL string    `json:"new_url,omitempty"` // Where the link has moved to, unless a check has contradicted that.
}

// Ruling is what a person decided. It names either a Link, or a Site and a Reason, as they're listed.
type Ruling struct {
	Choice Choice    `json:"ruling"`
	Link   string    `json:"link,omitempty"`
	Site   string    `json:"site,omitempty"`
	Reason Reason    `json:"reason,omitempty"`
	Time   time.Time `json:"time"` // When the person looked at the list.
}

type Choice string

const (
	Gone    Choice = "gone"    // The page is gone, so the link is retired.
	Approve Choice = "approve" // The move is right.
	Keep    Choice = "keep"    // The citation works.
)

// Settled is a link whose question a ruling settled, for the bot to edit on the person's word.
type Settled struct {
	Choice Choice `json:"ruling"`
	Link   string `json:"link"`
	NewURL string `json:"new_url,omitempty"` // For Approve.
}

// Status is what's known about a link.
type Status struct {
	Standing  Standing
	Failures  []time.Time // The failures that have counted since its own check last succeeded, or it was kept.
	Due       time.Time   // When the next check is due, or when the one under way was.
	Requested bool        // Whether CheckNow has asked for a check that hasn't ended.
}

type Standing string

const (
	Unchecked Standing = "unchecked"
	Alive     Standing = "alive"
	Suspect   Standing = "suspect"
	Referred  Standing = "referred" // A person was asked about it.
	Moved     Standing = "moved"
	Dead      Standing = "dead"
	Retired   Standing = "retired" // A person ruled that it's gone.
	Kept      Standing = "kept"    // A person ruled that it works.
)

// A call that returns one of these errors has changed nothing.
var (
	ErrBadPolicy       = errors.New("patrol: bad policy")
	ErrBadURL          = errors.New("patrol: not an http or https address with an ASCII host and no user name")
	ErrBadResponse     = errors.New("patrol: the response is nil, or its status isn't 100 to 999")
	ErrBadTime         = errors.New("patrol: the time is over 18,000 years from 1970")
	ErrBadRuling       = errors.New("patrol: bad ruling")
	ErrUnknownTicket   = errors.New("patrol: no fetch with that ticket is open")
	ErrUnknownLink     = errors.New("patrol: that link isn't on patrol")
	ErrDamagedSnapshot = errors.New("patrol: the snapshot is damaged")
	ErrClosed          = errors.New("patrol: closed")
)

// ErrStopped means that the library ran out of memory or met a bug. The Patrol is then closed, so
// restore another from the last snapshot.
var ErrStopped = errors.New("patrol: stopped")
