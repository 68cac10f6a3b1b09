# Notes

## Rules that must always hold
1. A link is marked dead only after the required failures, on separate days, with no success between
   them, whether in its own check, in another link's or in a fetch for comparison.
2. Being blocked or throttled never counts as a failure, and neither does a site's outage. A link isn't
   marked dead on checks made while its own site was down, wherever its redirects lead.
3. A site never has two fetches open, even when links on other sites redirect to it. It gets its rest
   between visits, and a longer one when it asks for that. One that refuses every fetch is visited less
   and less often.
4. A redirect to a home page never replaces a citation, and a link that was never seen alive is never
   updated to an address that doesn't keep its name.
5. A section's error page alone never has a link marked dead or updated.
6. No link is forgotten: each one gets its turn, despite restarts, requests at its site, or trouble at a
   site that it was once redirected to.
7. On a site that goes on serving its working pages, pages that are blocked or down never send a working
   link to a person, or keep it from being rechecked. README.md gives the limits.
8. A ruling only settles open questions that were asked before its time, and changes no other link. It's
   never evidence for a mark or an update, and a retired link gets neither. An approval only returns an
   address that the link's checks found and haven't contradicted since, and never a home page.
9. While a site goes on giving the trouble that its links were kept for, a spell of other trouble that's
   shorter than the policy's patience never sends them all back to a person, though a link's own turns can
   lead to a question about it. If the site goes down for good, it reaches a person after that patience.
10. A request for a check changes no link's evidence, question or ruling, and no other link's due time. It
    isn't lost until its link has been checked or removed.

## Other rules
These are the ones that neither SPEC.md nor README.md gives.

### Links, sites and the policy
- A site is a host name without a leading `www.`, whatever the scheme or port. So `a.example.org` and
  `b.example.org` are two sites, and can be visited at the same time.
- A link is known by its exact text, so two spellings of one address are checked separately.
- An address with a user name or a non-ASCII host is refused. Give such a host in its `xn--` form.
- A policy needs a positive gap, at least 2 required days, and intervals and patience of at least a day.
  With a gap of over a day, missing pages go to a person and are never marked dead.
- After a restore, every known site rests for one gap, and keeps its place in line.
- The bot's clock is trusted. If it jumps back, things only wait longer. A time far in the future
  delays the links and sites that were given it until then. One restore with such a time rests every
  site, and only an earlier snapshot undoes it.

### Failures and successes
- 200 to 299 and 304 are successes. 202, 999 and any 4xx but 404, 408, 410 and 429 are blocks. 429, or
  503 with a Retry-After, is throttling.
- Server errors, timeouts, redirect loops and redirects to a home page are never failures. A check follows
  up to 20 redirects.
- A home page or a working link shows that its site is up if it leads to any page, even by a redirect.
- The link that stands in for a refused home page is the one that last worked at the site. If that isn't
  served, the next working link takes its place, at most once a day. A retired link never stands in, and none
  does for a home page that is itself the missing page, as when a link redirects there.
- For a missing page on another site, the link's own site has to be shown to be up first, and then the other.
  So a resolver with no home page can't have its links marked dead, and nor can a cited `/`. If the link's own
  site is only seen to be up over a day after its redirect, the link is fetched again, and has to fail again.
- Failures don't lapse, and a block or an outage doesn't clear them. A doubtful success, such as a redirect to
  the home page, does.
- A page that's served for comparison, or in another link's check, is a success for every link to the address
  where that fetch began or ended, unless an invented address at the top of the site gave that check the same
  page. The fragment and the case of the host don't matter, but the scheme, `www.` and escapes do. If such a link
  has failures, its next one clears them instead of adding to them, and counts as inconsistent. Its status
  lists them until then. Nothing else that's found for another link is evidence about this one.
- The record of those pages is never pruned. It grows by about 17 bytes of snapshot for each new address,
  including each session id in a redirect.

### Moves, home pages and sections
- A temporary redirect, or one from https to http, never updates a citation.
- A link is seen alive when a check of its own finds it so, even one that revives it. A permanent
  redirect to another page doesn't count.
- An update keeps the citation's fragment, unless the redirect gives its own.
- An address looks like a home page if its path has only two-letter language codes and names such as
  `index`, `default` or `home`, whatever its query. Such an address never replaces a citation, and a link
  that's sent to it goes to a person even if it leads on to another page. If the address on the way has a
  query, it only stops an update, and only if its site's `/` leads there too or can't be seen.
- A link that's redirected to another page is compared with the `/` at that page's scheme, host and port,
  in each check. They match by path or by fingerprint, and that comes before any other reason. If that `/`
  can't be seen, a temporary redirect leaves the link alive, and a permanent one isn't an update.
- A cited `/` is alive if it leads to any page on its own site. So is a cited address that only looks like
  a home page, unless it gives the same page as an invented address, at the top or in its section, and `/`
  doesn't. That goes to a person, and isn't a failure. A link with a query doesn't count as citing a home page.
- A server gets about one probe a day for its healthy links, and so does each of its sections. Each
  suspected error page, each redirect to another page and each move into a section gets one of its own.
- The section that's probed is that of the page where the link ends up. The digits of an escape don't
  count, so `/st%C3%A4dte/` is a section. If that probe gets no answer, the page is alive, though no link is
  updated to it. A throttled probe leaves it unverified.

### Sites in trouble
- A block, throttling, a server error or no answer rests the site for a minute. That doubles with each
  one in a row, up to a day.
- A page, a 404, a 410 or a redirect to another site ends a run of bad responses, in a comparison too. A
  redirect within the site doesn't, so a loop that's met just after an outage holds it up for three weeks.
- After two blocks or errors, a comparison takes the next link's turn: first the link that last worked at
  the site, then each home page that hasn't just failed, then other links that worked. A site has a home
  page for each scheme, port and `www.` that its links use. With few links due, blocks are waited out for
  up to 6 bad responses in a row. Throttling never leads to a comparison.
- If a comparison fails, the link whose turn it took counts as having met the same trouble, unless it's
  on its way to being marked dead or updated. It gets its place back as soon as the site serves anything,
  and never loses two turns in a row.
- After 12 or more bad responses in a row, over at least the policy's patience, every link that waits at the
  site goes to a person, unless it's retired. The question gives the latest response's reason. Unless that was
  throttling, two comparisons must have failed too.

### Links that wait at another site
- The week that a check waits there runs from its last response. In the first 30 days, one that leaves that
  site in trouble doesn't count. If a check that spent days there settles nothing, the next is that much sooner.
- A check that starts again keeps its due time and any request. It adds no evidence, but if it had been served
  its page, that counts as a page served for comparison would.
- The link only goes to a person along with the other site once its own has been seen to send it away for the
  whole patience, with nothing but trouble at other sites since. So it's fetched again when that's up.

### Questions and rulings
- Until a ruling, a person is asked once about a link that stays in question. It stays on patrol, as a
  dead one does, and can still be marked dead or updated. One that fails and is then blocked waits a month,
  and one whose redirect keeps naming another address stays weekly.
- A question is listed under its link's own site, wherever the trouble was. Reasons that tie go in the order
  of their names.
- A question loses its new address as soon as the link's redirects have ended at any other, even one that's
  blocked or down, and when a check finds the link missing, alive, or at a home page or an error page. It
  keeps it through any other block, outage or unverified check. It never gets it back, and a later `gone`
  or `keep` takes it to have had none.
- An `unrecorded` question can't be approved. After `keep`, the link's trouble is asked about once more, with
  its reason and any address.
- A ruling is bad if it has no time, or names a link along with a site or a reason. One that doesn't spell its
  link or its site as the list does settles nothing.

### Kept links
- A kept link's trouble is the reason and address that a person would be asked about. A turn that's lost to
  a comparison can be that trouble too. Once the 365 days are over, the first check of its own that finds the
  trouble asks, even if the link has been found alive since, but a lost turn is no reason to ask at once.
- The other trouble that sends a kept link to a person with its site runs from the first bad response since the
  site last gave the kept kind, and the other two kinds count together. If a snapshot didn't record when it
  began, it runs from the first bad response after the restore.
- The link's own patience doesn't start again when its site gives the kept trouble to another link. So it
  can be asked about alone if two of its turns in a row meet other trouble, 30 days or more apart, even if one
  was lost to a comparison. That question stays open if the link becomes `kept` again. If it was about a move,
  that has to be seen on the required days again.

### Requests
- Requests go in the order of the calls, whatever their times, but one that waits for its site doesn't hold up a
  later one at another. A link that was already due keeps its due time. A ruling doesn't end a request, and nor
  does a fetch of its page for comparison or for another link.
- The day after which requests give way runs from the first turn that one takes while another link is due at
  its site. Any other link's check there, or its part of one that's redirected, ends that day early. The day of
  giving way runs from its own first turn, and ends early if no other link is due. In it, the site's links
  take the request's place ahead of other sites.
- A comparison only goes ahead of a requested link if another link waits at its site, and requested links
  have had bad responses there since an ordinary link's last turn. Those responses and the requested links
  that still wait there have to number more than 6. If a comparison fails in a requested link's turn, that
  says nothing about the link, which goes next.

### linkbot
- It only spots simple walls, and pages with a script and at most 200 bytes of text.
- Its fingerprints leave out any slash that no ASCII letter, digit or `_` follows. So if a page with one, as
  most PDFs have, was last seen alive by a release that kept them, its move goes to a person as `content-changed`.
- It reports loopback and private addresses as blocked, unless it's told to fetch them.
- It refuses a run that's no longer than the site gap, in which it could fetch nothing.
- It won't list the questions during another run, whose own questions would be missing from the list.
  Nor will it list in the same run as it applies rulings or asks for checks.
- It ignores blank lines, and a bad line doesn't change its exit code. A ruling with an unknown field is bad. One
  whose time is in the future is skipped but not remembered, so the same line can settle questions later.
- It only prints the links in this run's `-check` file, though an earlier run's requests still go first.
  Giving the file again asks again for those that have been checked.
