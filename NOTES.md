# Notes

## Open questions about the spec
- **What is "responsive"?** A server can't tell a dead peer from a silent one. So a peer is
  responsive if it was heard from in the last 20 ticks. A cut link or heavy loss can wake the device
  while both servers run, and an entry that's already on its way may arrive after the peer is back.
- **Who are "the remaining servers"?** Taken strictly: every server in the committed membership. A
  silent server counts until it has been voted out.
- **What is it to "lead"?** To put new decisions in the log. A server that was removed while it was
  away doesn't know that yet, so it may still ask for votes. Nothing new can come of it.

## Rules that must always hold
1. The servers never disagree about the log, and what's committed is never changed or lost.
2. Each entry is logged once, in the order that it was written.
3. The device is sent no entries while both servers are responsive.
4. The device forgets a vote only after the remaining servers have saved the outcome.
5. A removed server can't rejoin or lead until it holds the whole committed log.
6. The device's storage stays tiny, however long the log or the outage.
7. The log keeps going when one machine fails, and recovers fully when all of them are back.
