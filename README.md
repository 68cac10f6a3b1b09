# Citation Link Patrol

An online encyclopedia cites far more web links than its volunteers can check by hand. This library helps
their bot, which is written in Go, to look after those links. It chooses which ones to recheck, spaces the
visits to each site, and gathers evidence over weeks before it calls a link dead or moved. When it can't
tell, it asks a person.

The bot keeps the network, the edits and the clock. linkbot, in go/linkbot, is a small bot that comes with
the library. It prints what should be done to each link, and doesn't edit articles or read robots.txt.

## Try it
You need Stet, Go and a C compiler, and Python 3 to serve this example's site. Build the library and linkbot
from the top of the project. The first command proves and tests the library, which takes a few minutes.

```sh
stet release patrol.stet --lib c -o go/patrol/lib
mkdir -p tmp/demo/site
go build -C go -o ../tmp/demo/linkbot ./linkbot
cd tmp/demo
```

Then serve a small site on your own machine, and check one page that it has and one that it doesn't.

```sh
echo 'Welcome' > site/index.html
echo 'The annual report' > site/report.html
python3 -m http.server 8765 --bind 127.0.0.1 --directory site > /dev/null 2>&1 &
sleep 2
echo http://127.0.0.1:8765/report.html > links.txt
echo http://127.0.0.1:8765/lost.html >> links.txt
./linkbot -links links.txt -check links.txt -allow-private -gap 100ms
kill $!
```

`-check` has linkbot say how each link stands, `-allow-private` lets it fetch from your machine, and `-gap`
shortens the site's rest. It prints this:

```
{"link":"http://127.0.0.1:8765/report.html","checked":true,"standing":"alive"}
{"link":"http://127.0.0.1:8765/lost.html","checked":true,"standing":"suspect"}
```

The missing page is only suspect, since one failure isn't enough. If it's still missing in a week, and again a
week after that, linkbot prints a `mark-dead` instruction for it.

## Run it every day
Put every cited link in a file, one on each line, and run this once a day:

    ./linkbot -links links.txt -state patrol.state

Those two file names are the defaults. linkbot checks the links that are due, for up to ten minutes, and keeps its
evidence in the state file. It prints each instruction as a line of JSON, so it prints nothing in its first two
weeks. **A link that's left out of `-links` for even one run loses its evidence,** along with any question or
ruling, and there's no warning.

If a run is too short for all that's due, the sites that have waited longest go first in the next. So every link
gets its turn, but such a job may still be too slow for a mark, which needs a page and its home page to be fetched
within a day of each other. Those links go to a person as `unverified`. Give the job longer with `-for`.

## What it decides
A **check** of a link fetches its page, and follows any redirects. It may also fetch the site's home page, to tell
an outage from a missing page, and an invented address, to learn what the site's error page looks like. The bot
gives each page a **fingerprint**, which is a hash of its text. The patrol then returns these instructions.

| Instruction | When, under the default policy |
|-|-|
| fetch | A link is due: every 30 days, or every 7 while it's in question. Once a person has been asked, it's 7 only after a check that finds a failure or a move that isn't decided yet. A site rests 10 seconds between fetches. Home pages, invented addresses and links that worked are fetched for comparison. |
| mark-dead | On 3 separate days, over at least 14, the page gave a 404, a 410 or the same page as an invented address at the top of its site, while its home page worked. If it was redirected to another site, both home pages have to work. For a 404 or 410, a working link can stand in for a home page that's refused. There was no success in between, even in a fetch for comparison or for another link to the page. |
| update | On 3 separate days, over at least 14, the link redirected permanently to one working page, which isn't a home page or reached through one, and isn't what invented addresses give. It's the page that was last seen alive, or if none was, its address keeps the link's name. |
| ask-a-person | The link has been in question for 30 days. `content-changed`, `unconfirmed-move` and `revived` don't wait for that. |

Each question for a person has one of these reasons.

| Reason | Meaning |
|-|-|
| blocked, throttled | The site refuses the bot this page or all of them, or tells it to slow down. |
| outage | The home page doesn't work either, at the link's own site or at the one that it leads to. |
| broken | The site is up, but the page has a server error, no answer or a bad redirect. |
| home-redirect | The link is redirected to a home page, or to where the `/` of that page's site leads. |
| catch-all-redirect | The link leads where invented addresses do, such as an error or sign-in page. |
| section-error | The page is the one that an invented address directly in its section gives. |
| all-alike | Every address gives one page, as on a parked domain. |
| unverified | The fetches for comparison got no usable answer. |
| inconsistent | The checks keep contradicting each other. |
| content-changed | The link has moved, but to a page that differs from the one last seen. |
| unconfirmed-move | The link was never seen alive, and has moved to an address that doesn't keep its name. The question gives that address. |
| revived | A link that was marked dead or retired works again. |
| unrecorded | An earlier release asked about the link. It's listed with no time or address, and counts as asked before any ruling. |

A link's **name** is the last non-empty part of its path, between slashes. A new address keeps it if that's
a whole part of its path, ignoring ASCII case and anything from a part's last dot on. If the link has a
query, it needs the same one too. So `/story/Big-Flood.html` keeps its name in `/2020/big-flood/`.

A page is inside a **section** if its path has two or more non-empty parts, and the first has no digit. So
`/story/123/big-flood` is compared with an invented address directly in `/story/`, and `/456/big-fire`
only with one at the top of its site.

NOTES.md has the finer rules.

## What's proved, in short
These things are proved of the library, whatever the sites answer and however often the bot restarts.
- A link is marked dead only after the required failures on separate days, with no success between them.
- A page that's blocked or throttled never counts as a failure.
- A citation is only updated to an address that the link was redirected to on the required days. That's never
  a site's `/`, or the page that `/` led to on those days.
- A site never has two fetches open, and it gets its rest after each.
- A link stays on patrol until the bot removes it, and saving and restoring keeps its failures.

The proofs say when the patrol may act. That it does act, and on time, is only tested. So are the reading of
addresses, the Go package and all of linkbot. The proofs also take the bot's word for which pages are blocked and
which are the same, and linkbot can get both wrong. The last two sections of this page have the fine print.

## Known bugs and gaps
These can put a wrong edit in an article:
- linkbot counts pages that differ only in their numbers as the same, so `/census/2010` can be updated to
  `/census/2020`. It does the same with pages that share their first megabyte, so a working one can be marked dead.
- A wall that's only text, such as "Please subscribe to read on", can be marked dead. So can a page during an
  outage, if its home page redirects to a working status page.
- A temporary redirect that becomes permanent gets round the rule of names, since the link counts as seen alive.
  So `/story/1` can be updated to `/subscribe`.
- A dead link can be updated to a new owner's site while its `revived` question waits.
- A request for a link whose check has begun doesn't fetch the page again. So a page that has just been mended can
  still be marked dead by that check.

These lose evidence or time, or mislead a person:
- A link that's left out of `-links` for one run loses its evidence.
- linkbot can spend over a minute on one large map file in KML, and neither its timeout nor a signal ends that.
- A later question can replace a `revived` one and then close, while the article keeps its mark.
- Some missing pages stay `alive` for good. `/main.pdf` and `/us/ny` do if they redirect to `/`, since they look
  like home pages. So does a page whose error page claims success and quotes just the page's name.
- Many pages that give a 503 with a Retry-After can send their site's working links to a person as `throttled`.
- Many forbidden links slow a short daily job badly. With 1,000 at a site, a working link there waited 142 days.
- linkbot takes a long Chinese article with a password field for a sign-in wall, since it counts words by spaces.
- A link that has just lost its turn to a comparison, and is removed and added again, can get its old due time back.
- `-list` with a mistyped `-state` prints nothing, as if no question were open. A word that isn't a flag is ignored,
  and so are the flags after it. A `-state` that's a symbolic link is replaced by a plain file.

"What it can't tell", below, has the limits of the patrol's rules.

## Rule on its questions
`-list` prints the open questions and fetches nothing. Each line has one site's questions for one reason,
and the largest group is first. After some weeks on a real wiki it might look like this, with the first line cut short:

    $ ./linkbot -list
    {"site":"gone.example","reason":"outage","time":"2027-02-13T09:00:00Z","count":2000,"questions":[…]}
    {"site":"news.example","reason":"blocked","time":"2027-02-13T09:00:00Z","count":1,"questions":[{"link":"https://news.example/paid/1","reason":"blocked","asked":"2027-02-08T06:00:10Z"}]}
    {"site":"news.example","reason":"unconfirmed-move","time":"2027-02-13T09:00:00Z","count":1,"questions":[{"link":"https://news.example/story/8","reason":"unconfirmed-move","asked":"2027-01-18T06:01:00Z","new_url":"https://news.example/2020/big-flood"}]}

Write a ruling on each line of a file. It names a link, or a site and a reason, and carries the list's
`time`, so that it settles nothing that was asked since.

    {"ruling":"gone","site":"gone.example","reason":"outage","time":"2027-02-13T09:00:00Z"}
    {"ruling":"keep","link":"https://news.example/paid/1","time":"2027-02-13T09:00:00Z"}
    {"ruling":"approve","link":"https://news.example/story/8","time":"2027-02-13T09:00:00Z"}

The next run applies them before it fetches, and prints the links to edit on your word. It reports a bad
line by its number on standard error, and skips it. Giving the same file again settles nothing more.

    $ ./linkbot -rulings rulings.jsonl
    {"ruling":"gone","link":"https://gone.example/1"}
    …
    {"ruling":"keep","link":"https://news.example/paid/1"}
    {"ruling":"approve","link":"https://news.example/story/8","new_url":"https://news.example/2020/big-flood"}

| Ruling | Standing | What follows |
|-|-|-|
| gone | retired | The link is checked monthly, and never marked dead or updated. If it's found alive or moved, a person is asked as `revived`, unless it has moved to its question's address or that question was itself `revived`. |
| approve | moved | It's like a link that was updated. Only a question that still has a new address is settled. |
| keep | kept | Its failures are cleared, but it doesn't count as seen alive. For 365 days from the ruling's time, the same reason and new address aren't asked about, and a check that finds them leaves it `kept` for another month. After that, the next such check asks. Anything else counts as it would for a working link. A mark, an update or a later ruling ends the 365 days. |

A link that was kept as `blocked`, `throttled` or `outage` only goes to a person along with its whole site once
other trouble has lasted there for 30 days, with no response of the kept kind among them. So one timeout at
a site that refuses the bot asks nothing, and if that site goes down for good, all of its links are asked
about 30 days later.

A question is open until it's ruled on or replaced by a later one, or its link is removed, marked dead,
updated or found alive. Being found alive doesn't close `revived`. A question loses its new address once a
check finds the link missing or leading anywhere else. A ruling leaves due times and rests alone, and
removing a link forgets its ruling.

## Check a link now
When an editor says that a citation has broken or works again, you can make a **request** for a check. Put the
links in a file, one on each line. linkbot asks for them after any rulings, and prints a line for each as the
run ends:

    $ ./linkbot -check check.txt
    {"link":"https://news.example/story/1","checked":true,"standing":"alive"}

`checked` is false if the request is still waiting, and the next run then takes it up. A link that isn't on
patrol is reported by its line's number on standard error, and skipped.

A requested link is due at once, whatever its standing. Its whole check goes ahead of the other links, on any
site, and several go in the order of asking. If its check has begun, that's the one that goes ahead. It counts
like any other, so a mark still takes two weeks, and it sets when the link is next due. Asking again for a link
that's waiting changes nothing. Requests survive a restart, and removing a link forgets its request.

**Requests give way for a day once they've kept a site to themselves for a day,** with another link due there and
none checked. The site's other due links then go first, and the requests keep their order and follow. So links
can be left in a daily `-check` file, though the others are checked more slowly if those take up most of a run.

A site still gets its rest and one fetch at a time, and other sites carry on meanwhile. So at a site that's
refusing the bot, a requested link can wait a day for each fetch ahead of it. If requested links look set to
meet more than six blocks or errors in a row at a site that has other links, comparisons are fetched between
them. Until then the rests double, to about half an hour, which can cost a daily ten-minute run two or three days.

## Call it from Go
The package is `citationpatrol/patrol`, in go/patrol. This is its example, without error handling. It simulates
two weeks of a missing page, and `go test ./patrol -run Example`, in the folder go, checks its output.

```go
p, _ := patrol.New(patrol.DefaultPolicy())
defer p.Close()
now := time.Date(2027, 1, 4, 12, 0, 0, 0, time.UTC)
p.Add("https://example.org/report", now)

for range 6 {
	now, _, _ = p.NextFetchTime() // A real bot would sleep until then.
	fetch, _ := p.NextFetch(now)
	answer := patrol.Answer{Status: 404}
	if fetch.URL == "https://example.org/" {
		answer = patrol.Answer{Status: 200, Fingerprint: 42}
	}
	instructions, _ := p.Report(fetch.Ticket, answer, now)
	for _, todo := range instructions {
		fmt.Println(now.Format(time.DateOnly), todo.Action, todo.Link)
	}
}
// Output: 2027-01-18 mark-dead https://example.org/report
```

The bot has to:
- **Make one HTTP request for each fetch, and follow no redirects.** Each hop comes back as a fetch of its
  own, when its site is free.
- **Report every fetch,** as `Abandoned` if need be. Its site gets no other until then.
- **Fingerprint each page's text,** without what varies, such as dates and the page's own address, even
  if that's just `/`. For a 304, give the fingerprint that the page had before.
- **Report `Blocked` for a CAPTCHA, a sign-in wall or an empty script-driven page** with a 200.
- **Carry out or store each instruction before it saves,** since each is given once. After an update,
  `Remove` the old link and `Add` the new one. `Save` and `Restore` keep the evidence between runs.
- **Do the same with the links that `Rule` returns.** `Questions` gives the list, and a ruling on it
  carries a time from just before that call. A bad ruling gives `ErrBadRuling`, and changes nothing.

`CheckNow(link, now)` asks for a check, and the link's `Status` has `Requested` until that has ended. A link
that isn't on patrol gives `ErrUnknownLink`.

A million links take about 15 seconds to add, check once, save and restore, with a peak of 1.4 GB of memory and a 149 MB
snapshot. If each has a question, the peak is 1.5 GB, and it takes about a second to list them all and another
to rule on them. Asking for them all to be checked now adds about 4 seconds.

## Forbidden pages, and sites that are partly down
Every block rests its site for at least a minute. After a few in a row, the patrol fetches a link that
worked at its last check, or the home page. If that's served, the blocks concern only their own links.
If not, the rest goes on doubling up to a day, and after 30 days all of the site's links go to a person.
These comparisons take the turns of links, so they add no fetches to a site that refuses everything.

Errors are treated in the same way, since an old port or a `www.` name can be down while the rest of its
site works. All of a site may still be taken to be down if none of its links works, or if its home page is
down too and none is known to work yet.

A site that a link was redirected to can't hold it up for long. If its check has waited there for a week, it starts again
at the link's own address, or after a month if a person has been asked or the link's case is decided. If the
redirect and the trouble both last for 30 days, the link goes to a person.

A site that refuses its home page has these limits:
- **If no link is known to work, the site may be taken to refuse everything.** That happens when the
  first links to be checked there are forbidden, and then working ones can wait or go to a person.
- The same can happen if nearly all the links that worked are closed at once, since a site that seems
  to be refusing gets only one fetch a day in which to find the others.
- If the link that worked last has closed or vanished, another link's check or mark can be a week late,
  since the next working link is only tried at the next check. Each closed one that's tried costs another
  week, until the site's links are rechecked. So a mark can be four or five weeks late if many close
  together, or if all the working ones are cited by way of another site's redirect.
- A missing page that's held up for longer goes to a person. It's then checked once a month until a
  check finds a failure, so its mark can be a month or more later still.
- A link that has moved, or gives an error page that claims success, goes to a person, since it can't
  be compared with the home page.
- Each link that's redirected to another page there costs the site a minute's rest, for the refused `/`.

## What it can't tell
The sites between a link's own and its missing page needn't be up. If a resolver sends a link to a site that's
suspended, and that sends it on to its host's 404, it's a failure. Asking for more would end the marks for any
link that passes through a tracker.

A temporary redirect to a home page with an unusual address, such as `/portal/front`, leaves the link
alive if that site's `/` can't be seen, or if only its `www.` name leads there. A working link goes to a
person if it's redirected to the same path as `/` is, and only the query tells their pages apart.

linkbot recognizes a page that quotes its own address or path, as it was sent, decoded or with the usual HTML
escapes. If an outage notice quotes it in another way, such as `%2Fstory%2F1` or `story/1`, the links stay alive.
If the notice has other words at `/` than elsewhere, such as `/index.html` or `the home page`, the site seems to
be up, and its links are marked dead.

Nothing can always tell a move from a redirect to an error, subscription or front page. For a link that
was never seen alive, the rule of names:
- **Misses** such a page if its address has the name, as when `/story/1` leads to `/subscribe/story/1`,
  `/story/404` to `/errors/404.html` or `/story/1/index.html` to `/story/index.html`. That's an update.
- **Asks needlessly** about a real move that changes the name, its escapes or the query, such as
  `/story/8` to `/2020/big-flood`, and about any move of a link with no name, such as `/?p=8`.

The rule of sections:
- **Misses** an error page that's only served deeper down, as in `/news/archive/`, under a first part
  with a digit, as in `/2020/`, or for a query, as at `/view.php?id=5`. It also misses one that the
  invented address doesn't get, as when only numbers do. Those links stay alive. So does one whose probe
  times out, or whose error page has changed since the day's shared probe, until its next check.
- **Asks needlessly** about a working page that its section gives for any address, as when `/big-flood/`
  ignores the rest of `/big-flood/photos`, and about those in a section where invented addresses are
  always throttled. A site whose links each have a section of their own gets a probe for each.

## What's proved, in full
The first five hold of what a report or a ruling returns, after any series of calls, responses, rulings,
requests and restarts. proved.stet states them.
- **Dead links.** A link is marked dead only after the required failures, at least 24 hours apart and
  over the required span. Since the first, none of its checks has been served a page, other than the one
  that an invented address at the top of the site gave. Nor has another link's check that has ended, or a
  fetch of a home page or a link for comparison, if that began or ended at the link's address.
- **Failures.** A check is a failure only if the bot reported a 404, a 410 or the same page as for an
  invented address at the top of the site, and reported that the site's home page worked within the next
  day. For a 404 or 410, if the home page was refused, another address on the site may have worked
  instead. If the link led to another site, all that holds of its own site too. That its own site's redirect
  was also given within a day of then is only tested. An error page that claims success has to differ from the
  home page, and be at the link's own path. A page that's blocked or throttled is never a failure, and nor is
  a turn that's lost to a comparison.
- **Updates.** A citation is only replaced by an address that its checks reached on the required
  days, at least 24 hours apart and over the required span. Its path isn't `/`, and on none of those days was
  it the page that the old or the new site's `/` led to, by either address or fingerprint. Nor was the
  link redirected to a plain `/` on its way there, other than the one that it cites. That it's the same page
  as was last seen alive is only tested.
- **Names.** If a link has only ever led to a page by permanent redirects to another page, it's only updated
  to an address that keeps its name. The proof leaves out a link that cites a home page or was once sent from
  https to http. Comparing names is only tested, and so is that the rule holds for every link that was never
  found alive.
- **Approvals.** An approval only returns an address that one of the link's checks found it to have moved
  to, with the same tests for a home page as one day of an update. No check of the link that has ended
  since was served a page at another address, or was redirected to another page. That a missing page takes
  the address off, or one that has since become a home page, is proved of the rule and only tested in use.
- **Rulings.** A ruling only settles open questions that were asked before its time, and that have its
  link or its reason. Each is then closed, and its link stands as the ruling says. No other link changes,
  and no due time or rest. A ruling adds no failure or day of a move, and has no link count as seen alive.
  One that's well formed is refused exactly if its time is in the future, and then changes nothing. One
  that names a link with such a question settles it, unless it's an approval with no address. That a ruling
  on a site reaches all of its links and no other site's is only tested, as is refusing a malformed ruling.
- **Retired and kept links.** A retired link is never marked dead or updated, and a check only takes it
  out of retirement by asking as `revived`. While a `keep` lasts, its question isn't asked again, and a
  check only ends it early by a mark or an update. That's proved of one link's evidence, a step at a time.
- **Kept sites.** For 365 days, a kept link isn't asked about along with its whole site while the site is still
  taken to have the trouble that it was kept for. That lasts until other trouble has gone on for the patience,
  or the site recovers. The link can still be asked about in its own turn. This is proved a response at a time.
  Telling the kinds of trouble apart, noticing a recovery, remembering those times between reports and over a
  restart, and asking about the links in the end are only tested.
- **Working links.** A check only finds a link alive or moved if it was served a page that invented addresses
  didn't give, at the top of its site or in its section, or if it cites a home page. That may rest on a probe
  that's shared between links, and the sharing is only tested. Each day of an update rests on an answer to that
  check's own probe of the section. Which section a page is in is only tested.
- **Home pages.** A check only finds a link alive at another page if it tried that site's `/`, and that
  didn't lead to the same path or fingerprint, or if the link cites a home page.
- **Questions.** A page, a redirect, a 404, a 410 or an abandoned fetch never leads to a question about
  another link. If a report opens a question, or changes its reason or gives it an address, the question
  dates from that report. When else a person is asked, and when a question closes, are only tested.
- **Asking for a check.** It's refused exactly if the link isn't on patrol. That changes nothing, and nor does
  asking again. Otherwise the link is due, and in line behind every request that's waiting. Nothing else about
  it or any other link changes, and no rest. The request keeps its place until a check of that link ends or
  the link is removed, and no longer. That check may have fetched the page before it was asked for.
- **The order of requests.** Once a requested link is due and its site is free, the next turn goes to it or to
  one that's ahead of it in line. If that one is giving way and another link is due at its site, it goes to the
  one that has been due there the longest. When requests give way, that a link leaves the line when its request
  ends, and that the turn is used for the link's own fetch and not for a comparison, are only tested.
- **No link is lost.** Until it's removed, a link has a fetch open or waits at a site. Once a waiting link is
  due and its site is free, some fetch is on offer, though it may be another link's. So it isn't proved that
  each link's turn comes. Any valid report is accepted, and the one that finds a link dead says so.
- **One fetch for each site.** A patrol never has two fetches open for one site, and only a report
  closes one.
- **Rests.** A report starts a rest of at least the site gap, and no fetch is handed out for a site
  that's resting. A rest covers any Retry-After up to the policy's patience.
- **Restarts.** Restoring what was saved keeps every link, its failures, the days on which it was seen
  to have moved, its open question, its request and the check that's under way, and shortens no rest.

Where the proofs stop:
- They take the bot's word for what's blocked, and its fingerprints for which pages are the same. linkbot can
  get both wrong, and then mark a link dead during an outage or update it to another page. The known
  bugs above have cases.
- A link that's found alive may still lead to a home page or an error page, if the `/` or the invented address
  that it was compared with couldn't be fetched.
- They cover the calls that return. Some guards are only checked at run time: that a queued link exists,
  has a readable address and waits at the right site, and that a site whose turn it is has one.
- They take a restart to be from a snapshot that was just saved. What was reported after the last save
  is lost, successes included, and a fetch that was open is handed out again. The failures and moves in a
  snapshot from an earlier release are taken as they stand, and so is a link that it saw alive.
- A page that's served in another link's check only counts from when that check ends or starts again, and never
  if that link is removed first.
- They say when an instruction may be given, and not that a check ever leads to one.

## What's only tested
The tests cover these things, which no proof does.
- Reading addresses and following redirects, which site each address belongs to, making invented ones,
  and other spellings of a home page, such as `/en/`.
- That each link's turn comes, and that links do get marked, updated and asked about, on time.
- That forbidden pages and a port that's down concern no other link, on drawn sites with any mix of
  pages, and that the address which stands in for a home page is a link that worked. Those sites also have
  sections with error pages, and redirects to a front page. Late marks are tested on ten links.
- Backing off, and that a site which refuses everything or is down gets no extra fetches, against
  plain models.
- Sharing probes, that a good snapshot is accepted and a damaged one refused, and that a restore keeps
  the rest of the patrol's state, such as when each link is due and how it was ruled on.
- That links are soon found alive after a redirect has ended, with drawn kinds of trouble at the other site, and
  that they reach a person if it lasts.
- That a restart doesn't change whose turn it is, against a patrol that's never restarted.
- The list's contents and order, when a retired link is revived, and what a kept link's checks lead to.
- That a kept site's links are all asked about at the response that makes other trouble 30 days old, and no
  sooner, on drawn spells of trouble with restarts.
- All of this together, from outside. A generated test runs 40 links for a year on an erratic web, with
  overlapping fetches, restarts, and blocks and outages that last for weeks. It checks each failure and
  update against the visits, and at each wait that no link is overdue without cause. A second has a
  person rule at random, and checks the list and each ruling against a plain model. A third adds an editor
  who asks for checks.
- That requests keep no link from being rechecked, with drawn pages, lengths of run and ways of asking. Nor do
  they send working links to a person, unless they're all that the site gets for a month, and are all throttled.
- That sites and links take their turns in the right order, with and without requests, against a plain model.
- The Go package and linkbot, with many goroutines, a real local server and a million links, questions and
  requests. test/hosts.sh runs those tests. It leaves an unproved build in go/patrol/lib, so build again to ship.
