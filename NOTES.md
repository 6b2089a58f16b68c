# Notes

## Open questions
- **What does the log look like?** SPEC.md gives no format. The command reads CSV with named columns.
- **Is mail that got through after a refusal "trouble"?** It's taken to be, since that's how a
  slowdown shows. It's counted as delayed, apart from mail that failed.
- **May a team's phrase overrule a code?** It may not, since SPEC.md says that conflicting evidence
  leaves a template unclassified. So a provider that misuses a code stays unclassified.

## Rules that must always hold
1. Each message and recipient pair has one final outcome, however many retries it took, and is
   counted once in each table of totals.
2. A refusal of the sender is never counted as a bad address.
3. Conflicting evidence leaves a template unclassified.
4. Recipient addresses are masked in every printed example.
5. One customer's trouble is never called a provider-wide problem.
6. A digest that left out some of the log says so.
