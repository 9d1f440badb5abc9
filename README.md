# Subscription Royalty Pools

A library, and a small command, that divide each law firm's subscription fee among the works that
the firm read. One heavy user steers only its own fee.

1. A reader's repeated views of a work collapse into one **use** for each sitting.
2. Each **fee** is divided by the firm's uses of the works in that collection. An unused
   subscription follows the **fallback** rule.
3. A work's authors earn their contract's percentage of what it brought in. The publisher has the
   rest.
4. A work that earned less than its **minimum** is topped up by the others, in proportion to what
   they earned above their own minimums. If that isn't enough, the publisher pays the remainder.
5. **Statements** set each payment beside what pooling all readers would have paid.

[NOTES.md](NOTES.md) has the open questions and the finer rules, such as rounding.

## The command

    stet build src/royalties/main.stet -o tmp/main
    tmp/main demo/terms.json demo/sessions.csv                  # the publisher's statement
    tmp/main demo/terms.json demo/sessions.csv --author Okafor  # one author's statement
    tmp/main demo/terms.json demo/sessions.csv --firm Hart      # where one firm's fees went
    tmp/main demo/terms.json demo/sessions.csv --json           # everything, for other programs

The first prints [demo/summary.txt](demo/summary.txt), which includes:

    Work        Revenue    Earned  Minimum  Guarantees      Paid  If pooled  Difference
    admiralty    750.00    112.50   400.00     +287.50    400.00     400.00        0.00
    mergers    8,750.00  1,750.00     0.00     -221.76  1,528.24   1,794.59     -266.35
    probate    4,750.00    950.00   900.00       -6.34    943.66     900.00      +43.66
    tenancy    3,750.00    468.75     0.00      -59.40    409.35     280.41     +128.94

It exits with 1 if it refuses the input, and with 2 for a wrong option or a file that can't be read.
Ten million views, over 5,000 firms and 5,000 works, took about 17 seconds and 1.2 GB. An unused fee
that's spread evenly keeps a share for each work, so 5,000 of those over 5,000 works take 1.4 GB.

**The terms** are JSON, as in [demo/terms.json](demo/terms.json):

| Field | What it holds |
|-|-|
| `period` | `first_day` and `last_day`, both included, in UTC |
| `repeat_window_minutes` | The longest gap between two views in one sitting. The default is 30 |
| `fallback` | `spread_evenly` over the collection, which is the default, or `publisher_keeps` |
| `works` | Each has an `id`, a `royalty_percent`, an optional `minimum`, and `authors`. Each author has a `name`, and `parts` of the royalty (1 by default) |
| `collections` | Each has an `id`, and the ids of its `works` |
| `subscriptions` | Each has a `firm`, a `collection`, and the `fee` for this period |

**The sessions** are CSV, as in [demo/sessions.csv](demo/sessions.csv), or `-` for standard input.
There's a row for each view, in any order, with the columns `firm`, `reader`, `work` and `at`, which
is a time with its offset. Other columns are ignored.

## The library

Add this folder to your project under a scope of your choice, and then import `press/royalties`,
`press/royalties/catalog` and so on:

    stet add FOLDER press/royalties

Check your `Terms` with `Catalog.new`, `record` each `View` in a `ReadingLog`, and call
`settle(catalog, log)` from [royalties.stet](royalties.stet). The result is plain data,
which statements.stet can lay out as text. Only the command touches files.
[demo/library.stet](demo/library.stet) is a whole program to start from:

    stet build demo/library.stet -o tmp/demo
    tmp/demo

## What's proved

The proofs start from the `Terms` and each `View`, and stop at the `Settlement`. They cover every
call that returns. Reading the files and printing the statements are only tested.

**The input**

- `Catalog.new` refuses terms exactly when they repeat a work, a work's author, a collection or a
  subscription, name an unknown work or collection, or hold too much money. Otherwise it keeps every
  fee and contract, each collection's contents, the period, the window and the fallback.
- A new log is empty. `record` keeps a view under its own firm, work and reader, and adds or loses
  no other.

**Uses and fees**

- A firm's uses of a work are exactly its readers' sittings in the period, from the first day's
  first microsecond to the last day's last. A sitting begins at a moment with a view, unless that
  reader has a view of the work that's both in the period and in the window before it. So a reader
  who never pauses makes one use at most, and there are never more uses than views in the period.
- Each reader who viewed a work in the period makes at least one use. If the work is in the firm's
  collection, it takes part in dividing the fee, and the subscription isn't treated as unused.
- If a firm has uses in a collection, the whole fee goes to those works, in proportion to the uses,
  to within a cent each. Otherwise it follows the terms' fallback: the publisher keeps it all, or
  it's spread evenly over the whole collection, to within a cent each. No fee goes to a work outside
  its collection, or twice to one work.
- Before guarantees, a firm's reading moves only that firm's money. Recording a view changes no
  other firm's record, a fee's division depends on no other firm's record, and a work's revenue is
  just its shares of the fees.

**Payments**

- Author payments and the publisher's share add up to the fees, to the cent.
- A work earns its contract's percentage of its revenue, to the nearest cent, with halves up.
- Every work is paid at least its minimum, so funding one guarantee never pushes another work below
  its own. No more is taken than the guarantees need, and each work gives in proportion to what it
  earned above its minimum, to within a cent. The publisher adds money only as far as the minimums
  exceed all the royalties earned.
- All of a work's payment goes to the authors that its contract names, in proportion to their parts,
  to within a cent each, and no payment is negative. The totals name just those authors, each with
  the sum of their payments.
- All of that holds for the pooled payments too. Their revenue is the money that reached works,
  divided by the tally's uses, to within a cent each, or left where it is if the tally has none.
  That the tally counts the right uses is only tested.

## What's only tested

- Against a plain model: who gets odd cents, the order of a settlement's lists, and the tally, which
  has the pool's uses and the report of reading that wasn't counted. The model checks every amount
  too. Its generated input varies the works, authors, parts, percentages, collections, window and
  period, and has views on and beside both ends of the period.
- On generated input: that the order of the works, collections, subscriptions and views changes
  nothing, that views outside the period change no payment, that the command's JSON is the library's
  settlement, that the statements print each amount in its place, that a long name lengthens only
  its own lines, and that an author's statement names no firm.
- By examples: refusing malformed files, the wording of refusals, the statements' layout, what
  demo/library.stet prints, and that another project can add the library and build on it.
- That `settle` always returns. It's tested with the largest amounts that the terms allow, and with
  a large publisher's quarter. Lopsided input, such as one firm with 60,000 subscriptions, is timed.

## What's checked at run time

- Each value's range, such as a fee that isn't negative or a name that isn't blank. The command
  refuses a file that breaks one.
- Overflow and lookups, which would stop `settle` before it gave a wrong amount.
