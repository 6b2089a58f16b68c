# bounce-digest

Reads logs of mail delivery attempts, learns the templates behind the servers' refusals, and prints
a digest. The digest ranks the causes (bad address, full mailbox, slowdown, blocked sender), totals
them by provider and by customer, says whose problem each is, and shows new templates.

Build it with `stet release -o out/bounce-digest`. Then:

    out/bounce-digest examples/attempts.csv
    out/bounce-digest --rules default.rules --top 3 < examples/attempts.csv
    out/bounce-digest --known known.txt --remember examples/attempts.csv

The first prints [examples/digest.txt](examples/digest.txt), which includes this:

    WHOSE PROBLEM
    scope          provider   cause           who          their pairs        others' pairs
    provider-wide  microsoft  blocked sender  4 customers  60 of 121 (49.6%)  -
    provider-wide  yahoo      slowdown        4 customers  52 of 132 (39.4%)  -
    one customer   google     bad address     birch        14 of 32 (43.8%)   0 of 75 (0.0%)

| Option | |
|-|-|
| `--rules FILE` | The team's phrase rules and provider groups. They replace [default.rules](default.rules), which explains the format, so start from a copy of it. |
| `--known FILE` | The templates seen before. Any other is shown as new. |
| `--remember` | Adds this run's templates to that file, and creates it if need be. |
| `--threshold N` | The percentage of a customer's pairs at which it's affected (10). |
| `--top N` | How many entries each list shows (10). |

It exits with 0 for a full digest, 1 for one that left out bad rows, 2 if it couldn't use an option
or a file, and 3 if it couldn't write. Four million attempts take about 5 seconds and 400 MB.

## The log
A log is CSV with a header row, and one row for each attempt. Columns and rows may be in any order,
and a pair's retries may be spread over several logs.

| Column | |
|-|-|
| `time` | Such as `2027-01-07T09:30:00Z`, with any offset. |
| `message_id`, `recipient` | Together they're a *pair*, which is what the totals count. |
| `customer` | Who sent it. |
| `status` | `delivered` (or `sent`), `deferred`, `bounced` or `expired`. |
| `reply` | What the server said, with its codes. It may be empty, or span lines. |
| `provider` | Optional. Without it, the provider is the recipient's domain or that domain's group. |

## How it decides
- **Outcome.** A pair's latest status other than `deferred` is its outcome. With only deferrals it's
  *waiting*, and if it was delivered but also refused, it's *delayed*.
- **Cause.** A pair's trouble is blamed on its latest bounce, or else its latest refusal. An expiry
  that gives no reason leaves the blame with the deferral before it.
- **Classifying.** Status codes such as 5.1.1 and the rules' phrases are evidence. If they name two
  causes, the template is unclassified. So is a bad address with any hint of the sender: a policy
  code (x.7.x), a word such as "sender" or "blocked", or an address other than the recipient's.
- **Templates.** Addresses, IPs, hosts, URLs, ids, numbers and dates are masked by their form. A
  plain word becomes `<*>` once four replies that are otherwise alike differ there.
- **Whose problem.** For one cause at one provider, a customer is *affected* if at least 5 of its
  pairs have that trouble, at a rate that reaches the threshold. It's *clear* if it has 20 pairs and
  a lower rate. The rest are pooled, and judged as one. The trouble is *provider-wide* if several
  customers have it and the affected outnumber the clear. Otherwise it's *one customer's* if that
  one's rate is three times that of the unaffected, who have 20 pairs or more, and else *unclear*.

## What's proved, and what's tested
Proved, for every input:
- A retry updates its own pair and no other. Swapping two attempts, or repeating one, doesn't change
  the outcome. Recognizing which rows are the same pair is only tested.
- Each total by cause, provider or customer counts every pair in its group exactly once. Naming,
  ranking and printing the totals are only tested.
- A reply is never classed as a bad address if a sign of the sender was found in it, and is
  unclassified if signs of two causes were. Finding the signs is only tested, and a refusal of the
  sender that's worded exactly like a bad address can't be told from one.
- No example holds an `@`. Masking the whole address, and the recipient's name where it stands
  alone, is only tested.
- Trouble is called provider-wide only if at least two customers reach the threshold, and always if
  there are several and all are affected. The cases between are only tested.
- No file is written without `--remember`, or before the digest has been printed.

Also tested: the totals against a slow model, reading damaged logs, learning templates, finding new
ones, runs that share a `--known` file or crash while saving it, and a log of a million pairs.
