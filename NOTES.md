# Notes

## Open questions
- **Who are the subscribers?** The spec names no list of them, and speaks of a revision as accepted
  or not. So each notice goes to one address, the subscribers' mailing list.
- **Should a notice that the relay keeps refusing hold up its window?** It does, since a refusal may
  be a passing fault and every revision is owed a notice. The operator can give it up by hand.
- **What about a revision that turns up after a later one was queued?** The later one may be in
  people's mailboxes already, so the order wins: it is reported, and never mailed.

## Rules that must always hold
1. I get a notice for each revision. One that is queued stays queued, through crashes and refusals,
   until the relay accepts it or the operator gives it up.
2. A notice's identity depends only on its window and its revision number, and no two notices share
   one.
3. A revision whose acceptance is recorded is never sent to me again.
4. If a revision may or may not have reached me, it is sent again with the same identity, so I see
   one message.
5. I am never mailed a revision of a window after a later revision of that window.
