# Notes

## Open questions for the owner
1. **Who pays when the other works can't fund all the guarantees?** SPEC.md doesn't say. A
   guarantee is the publisher's promise, so the rest comes from the publisher's share, which can
   go below zero. The statement shows that amount on its own line. The publisher pays last, so one
   large guarantee can take the whole royalty of every work that has no minimum.
2. **Does a guarantee belong to a work or to an author?** SPEC.md speaks of both. Here it belongs
   to a work's contract: it's the least that the work's authors get together for the period. It
   isn't an advance, so nothing is recouped later.
3. **Which fallback rule is meant?** The terms choose: spread the fee evenly over the collection
   (the default), or leave it with the publisher. Following what other firms read isn't offered,
   since that would break rule 2 below.
4. **What is a repeated view?** Here it's one by the same reader at the same firm, of the same
   work, at most 30 minutes after their last. The terms can set another window. A sitting that
   spans two periods counts in both, since each has its own fee to divide. The alternative is to
   count it only where it began, but then a firm that read a book can be treated as not having.
5. **Should odd cents take turns?** Each fee is rounded by itself, and a tie goes to the work whose
   id sorts first, so unused fees favor the same works every time. If 5,000 idle firms each pay
   1,020.00 for 5,000 works, the first 2,000 works bring in 1,050.00 each and the rest 1,000.00.
   The alternative is to start each firm's odd cents at a different work, which is harder to check.

## Rules that must always hold
1. Author payments and the publisher's share add up to the fees, to the cent.
2. Before guarantees are applied, a firm's reading moves only that firm's money.
3. Funding one guarantee never pushes another work below its own.
4. A fee goes only to works that the firm read under that subscription, in proportion to its uses.
   Only an unused subscription follows the fallback rule, and one view in the period makes it used.
5. No work gives up more than the guarantees need, and no author is ever asked to pay.
6. Viewing a work again and again in one sitting counts as one use.

## Other rules
- Only views in the period count. A sitting that spans two periods is one use in each.
- A subscription covers the whole period. Each of a firm's subscriptions is divided by itself, and a
  use counts under every one whose collection has the work.
- Reading that no subscription covers, even by an unknown firm or of an unknown work, earns nothing.
  The publisher's statement lists it. Names are compared exactly, with their case and spaces.
- Odd cents go to the largest remainders. A tie goes to the work whose id sorts first, or to the
  author who's named first. A work's royalty is rounded once, to the nearest cent, with halves up.
- The pooled comparison divides all the money that reached works, by everyone's covered uses, and
  applies the same contracts and guarantees. If there are no uses, it equals the real result.
- Terms are refused if they have an unknown field, work or collection, or repeat a work, a
  collection, a work's author or a firm's subscription. A work listed twice in a collection counts
  once.
- Amounts are in one currency, in whole cents, and can't be negative. The fees and minimums together
  have to fit in a signed 64-bit count of cents.
- In a statement's tables, a label of over 200 bytes is printed whole, but its row isn't lined up.
- One malformed session row, or a file with no header, stops the run with no statement. So do a
  repeated column name and text that isn't UTF-8, even in a column that's otherwise ignored.
- A quoted cell may span lines, so the rows between two stray quotes can be read as one cell.
- A leap second, 23:59:60 UTC on 30 June or 31 December, is read as the next day's first second. On
  any other day it's a malformed row.
