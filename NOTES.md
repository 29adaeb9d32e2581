# Notes

## Open questions
- **Is the miss in position judged before or after the angles are balanced?** Textbooks judge it
  after. But balancing is an adjustment, and SPEC.md says that no adjustment may make a traverse look
  acceptable. So it has to be within the tolerance both before and after, and a few traverses that a
  textbook would just pass fail here.
- **May a traverse pass through a known point on its way?** It's refused, and has to be sent as two
  traverses. Adjusting it as one would move that point.

## Rules that must always hold
1. The rounded corrections add up exactly to the error that they remove.
2. A known point never moves.
3. A traverse outside my tolerance is never adjusted, and one inside it always is.
4. A suspected blunder is only reported. My measurement is quoted as I booked it, and I get no
   coordinates that rest on a guess.
5. If I'm told that another value would close the traverse, it would.
6. The same request always gets the same answer, whatever else the server has been sent.
7. Nobody can use the server to flood someone else: a reply is at most three times its request.
