# Notes

## Open questions about the spec
- **What is a site?** Here it's a host name without a leading `www.`, whatever the scheme or port.
  So `a.example.org` and `b.example.org` are two sites, and can be visited at the same time. Joining
  them would need the public suffix list, and would make one site of every blog on a platform.
- **How many failures are required?** The spec gives no numbers, so they're a policy. The default is
  three failures over at least two weeks.
- **What are separate days?** Here, at least 24 hours apart, so 23:59 and 00:01 count once.
- **Is a site that never comes back dead?** Not by itself. An outage is never a failure, however long
  it lasts, so a person is asked.
- **Is a redirect to the home page a failure?** Not here, since consent walls and regional blocks do
  the same. A person is asked.

## Rules that must always hold
1. A link is marked dead only after the required failures, on separate days, with no success between
   them.
2. Being blocked or throttled never counts as a failure, and neither does a site's outage.
3. A site never has two requests open, even when links on other sites redirect to it.
4. A site gets its rest between visits, and a longer one when it asks for that.
5. A redirect to a home page never replaces a citation.
6. No link is forgotten: each one is checked again, even after the bot restarts.
