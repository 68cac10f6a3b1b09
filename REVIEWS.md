# Reviews
Bugs 1 and 2 of the first review, and 1 to 3 of the second, have since been fixed.

## 2027-01-09, of edabe42
I read the library, the Go package and linkbot, and tried a release build. linkbot's own code ran once a day
with its defaults, for up to a year on a simulated clock and web. The Go package had 3,000 random series of
4,000 calls, with overlapping fetches, restarts, removals, rulings and requests. None panicked, opened two
fetches at a site, cut a site's gap short or updated a link to `/` or `/en/`. I also tried odd addresses and
Location headers, a state file that's cut short or reached by a symbolic link, and odd and large `-check` files.

Below, links are on https://news.example and are added on day 0. Unless a case says otherwise, each page has
its own text, invented addresses give 404, `/paid/…` gives 403, and linkbot runs daily for ten minutes.

### Bugs, worst first
1. **linkbot marks a site's links dead during an outage, if the notice quotes the address.**
   - Input: `/story/1` and `/story/2` work. From day 20 every address, `/` included, gives a 200 with
     `<h1>Down for maintenance</h1><p>URL is temporarily unavailable. Please come back later.</p>`, where URL is
     the address that was asked for.
   - Right: no mark. An outage is never a failure (SPEC.md, and rule 2 in NOTES.md), and the home page doesn't
     work. If the notice doesn't show the address, both links go to a person as `all-alike` on day 65.
   - Got: `mark-dead` for both on day 44. It's the same if only the path is quoted, or if the site-wide page is
     `<h1>Access denied</h1><p>Your request for URL was blocked.</p>`.
2. **Asking daily for four forbidden links stops the site's other links from ever being checked.**
   - Input: `/story/1` to `/story/5` and `/paid/1` to `/paid/4`. From day 10, the four `/paid/` links are in a
     `-check` file that's left in the daily job. `/story/2` gives 404 from day 20.
   - Right: the stories are rechecked about monthly, and `/story/2` is marked dead, as it is on day 44 without
     the file. Rule 7 says that blocked pages never keep a working link from being rechecked, and README.md puts
     the cost at two or three days. NOTES.md's second open question is about a site that throttles or fails its
     comparisons. This one does neither, and gets only five fetches in a run that has room for about 60.
   - Got: `/story/1` to `/story/4` are fetched on day 0 and never again. On day 365 they're all `alive` and due
     on day 30, with no mark, question or warning. It's the same with 5, 6, 7, 8 or 12 forbidden links (run to
     day 200), but not with 1 to 3, or with four and runs of an hour.
3. **linkbot updates a citation to another page, if the two differ only in their numbers.**
   - Input: `/census/2010` gives `Census 2010: population 4,512`. From day 5 it gives a 301 to `/census/2020`,
     which gives `Census 2020: population 6,003`.
   - Right: a person is asked as `content-changed`. README.md only allows an update to the page that was last
     seen alive, and the figures are what was cited.
   - Got: `update` to `/census/2020` on day 44.
4. **linkbot marks a working page dead if its text begins after the first megabyte.**
   - Input: `/` gives `Welcome`. Every other address gives a 200 that begins with the same 1.2 MB `<style>`
     element, followed by `A story` at `/story/1` and by `Not found` elsewhere.
   - Right: `/story/1` is alive, or at worst goes to a person. It isn't the page that invented addresses give.
   - Got: `mark-dead` on day 14.
5. **A link that's removed and added again can get back its old due time.** This only costs an early fetch.
   - Input, in Go: add `/story/0` to `/story/8`, and report 403 for the first three fetches, which are
     `/story/0`, `/story/1` and `/`. Remove `/story/2`, and add it again with its first check due on day 20.
     Report a 200 for the next fetch, `/story/3`.
   - Right: `/story/2` is still due on day 20, as `Add` promises and as in the ticket's case 7.
   - Got: it's due on day 0, and is the next fetch.

### For the owner to decide
Each of these was seen. They look deliberate, or are named in README.md or NOTES.md, but could hurt a user.
- **A requested check can answer from a fetch made before the asking.** `/story/1` gives its third 404 just as a
  run ends. It's then mended, and asked for. The next run fetches only `/`, and prints `mark-dead` and
  `"checked":true,"standing":"dead"`. The ticket says that a check that has begun goes ahead. Should it fetch
  the page again?
- **A link that's left out of `-links` for one run loses all that's known of it.** One run with an empty file
  forgot the link's evidence and open question, with no message. Neither README.md nor NOTES.md warns of this.
- **A `revived` question can vanish while the article keeps its mark.** A link is marked dead on day 14 and asked
  about as `revived` on day 44. It gives 403 from day 100 to day 150, so a `blocked` question replaces that one,
  and closes when the link works again. On day 200 the list is empty, and nobody has ruled.
- **Pages that give 503 with a Retry-After send their site's working links to a person.** With 40 under
  `/archive/` and no requests, five working stories were asked about as `throttled` on days 30, 68 and 105. One
  such page that's asked for daily did it on day 31, and the story that I followed wasn't fetched again by day 100.
- **Many forbidden links slow a daily job badly, even with no requests.** With 1,000 at a site, a working link
  there was first checked on day 142 and next on day 286. A 404 wasn't marked in a year.
- **A wall that's only text is marked dead.** If `/` works and every other address gives a 200 with
  `Please subscribe to read on.`, linkbot gives `mark-dead` on day 14.
- **The rule of names can put an error page in a citation.** `/story/404` was updated to `/errors/404.html`.
- **Some missing pages stay `alive` for good:** an error page that claims success under `/2020/` or at
  `/view.php?id=5`, and a 302 to `/portal/front` on a site that refuses `/`.
- **A comparison can go ahead of requested links that work.** Asking for two forbidden links and then five
  working ones fetched the last of those, for comparison, before the first. That's NOTES.md's first open question.
- **A `-state` that's a symbolic link is replaced by a plain file.** The file that it led to goes stale, and the
  two names have separate locks.

## 2027-01-09, a second review, of c74273d
The code is the same as above, so I looked elsewhere: at redirects to a site that's in trouble, thousands of sites
in one job, and pages that aren't English HTML. I ran linkbot's own code daily on a release build, with a simulated
clock and web, and the built linkbot against a local server. I found nothing wrong with a file of rulings that's
given daily for over a year, two runs at once, SIGTERM during a fetch, a full disk on standard output, or 29 odd
addresses and Location headers. The cases have the same defaults as above.

### Bugs, worst first
1. **A site's links are marked dead during an outage, if it redirects everything to a 404 on another site.**
   - Input: `/story/1` and `/story/2` work. From day 20 until day 50, every address on news.example, `/` included,
     gives a 302 to https://host.example/suspended, which gives 404. https://host.example/ works.
   - Right: no mark. The site's home page doesn't work, and an outage is never a failure (rule 2). NOTES.md says
     that a site whose home page is missing or down can't have its links marked dead. If the site gives those 404s
     itself, there's no instruction, and both links are alive again on day 51.
   - Got: `mark-dead` for both on day 44. https://news.example/ was never fetched.
2. **One day's redirect to a site that's down sends working links to a person, and stops their checks for months.**
   - Input: `/story/1` to `/story/50` work. On day 30 alone, every address on news.example gives a 302 to
     https://maintenance.example/, which always gives 503.
   - Right: the links are soon found alive, and nobody is asked, since their site serves them all from day 31 on
     (rules 6 and 7). If news.example gives that day's 503s itself, all are rechecked by day 38, with no question.
   - Got: 27 links were asked about as `outage` on day 61, and `/story/9` wasn't fetched again until day 132. With
     2,000 links and runs of 23 hours, 1,973 were asked about on day 60, and 1,790 hadn't been fetched again by
     day 366. A 403 in place of the 503 sent 15 of the 50 to a person.
   - `-check` doesn't get round it at first. Asked for on days 70 and 71, `/story/9` was printed as
     `"checked":true,"standing":"referred"` with no fetch of it since day 30. It took a third asking to find it alive.
3. **When a daily job has more sites than it can visit in a run, those late in the alphabet are never checked.**
   - Input: `/story/1` to `/story/20` work on each of https://s0000.example to https://s6999.example.
     https://aardvark.example/story/1 and https://zebra.example/story/1 give 404. Each fetch takes 3 seconds.
   - Right: every link gets its turn, however late, even though the bot restarts (rule 6). If the patrol is kept
     in memory between the same ten-minute runs, every site has been visited after two of them.
   - Got: in 366 runs and 2.3 million fetches, zebra.example and the 601 sites from s6399.example on were never
     visited. Their links stayed `unchecked`, with no warning. https://s0001.example/story/1 was fetched seven
     times, and aardvark.example's link was marked on day 28.
   - A small case, in Go: add 20 working links on each of a.example, b.example and c.example. Each day, `Save`,
     `Restore`, and then take and report two fetches, a minute apart. In a year the sites get 365, 365 and 0
     fetches. Without the `Save` and `Restore`, they get 244, 243 and 243.
4. **linkbot takes a long Chinese article for a sign-in wall.**
   - Input: `/story/1` gives a 200 with 40 paragraphs, each of them `市议会周二批准了新的防洪预算，工程将于明年春天开始。`
     ten times, and then `<form><input type="password"></form>`. That's 10,400 characters of text.
   - Right: it's alive, as it is with that sentence in English. The page was served, with a form beside it.
   - Got: a person is asked as `blocked` on day 35.
5. **linkbot spends over a minute and a half on one ordinary map file.**
   - Input: a link gives a 965 KB KML file with 7,000 lines such as `<Placemark><name>Building 1</name>`
     `<styleUrl>#pin</styleUrl><Point><coordinates>-1.000001,52.000001,0</coordinates></Point></Placemark>`.
     I ran the built linkbot with `-gap 100ms -for 30s`.
   - Right: under a second. The whole run takes 0.3 seconds if that tag is spelled `otherUrl`.
   - Got: 103 seconds on a busy machine, and 2.5 with 1,000 lines. Neither the fetch's 30-second timeout nor a
     SIGTERM at 45 seconds ended it.

### For the owner to decide
Each of these was seen. They look deliberate, or follow from README.md or NOTES.md, but could hurt a user.
- **A dead link can be updated to a new owner's site while its `revived` question waits.** `/story/1` is marked
  dead on day 14, having never worked. From day 20 the whole site gives a 301 to the same path on casino.example.
  A person is asked on day 44, and with no ruling, the citation is updated to that site on day 65.
- **A temporary redirect gets round the rule of names.** `/story/1` gives a 302 to `/subscribe`, and so counts as
  seen alive. From day 10 that's a 301, and on day 44 the citation is updated to `/subscribe`.
- **A home page that redirects to a status page counts as working.** From day 20, `/` gives a 302 to
  https://status.example/down, which gives a 200, and all else gives 404. `/story/1` is marked dead on day 44.
- **A job with too many sites gives each one fetch a day, which can be too slow for a mark.** In bug 3's job, an
  error page that claims success on aardvark.example went to a person as `unverified` on day 32, and wasn't marked
  by day 120. Alone, it's marked on day 14. With the patrol kept in memory, zebra.example's 404 went to a person too.
- **More missing pages stay `alive` for good.** `/main.pdf` and `/us/ny` do if they give a 301 to `/`, since they
  look like home pages. So does `/story/big-flood`, if the site's error page is a 200 that says
  `No page is called big-flood`.
- **Two slips on the command line pass in silence.** `-list` with a mistyped `-state` prints nothing and exits
  with 0, as if no question were open. And `linkbot mine.txt -state other` ignores all three words, and uses
  links.txt and patrol.state.
