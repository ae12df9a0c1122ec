# Notes

## Open questions
- **What is a bundle?** It's taken to be a counting rule, and not something that's granted: a user who would be charged for all of its feeds is counted once for the bundle instead.
- **Which of two overlapping bundles applies?** The spec has no prices, so the one with more feeds does, and then the one that the rules list first. That isn't always the choice with the lowest count.
- **How do shared terminals and programs count?** Each such login is one user, on lines apart from people's. Two of them are never merged, even if they're on one machine.
- **May the exchange correct its rules for a closed month?** Not here. Once any firm has closed a month, the rules for that month and earlier ones are fixed.
- **What may the exchange see?** Its staff can read all of a firm's records, as an auditor would, and can appoint the firm's administrators.

## What must always hold
1. A person is counted once per feed per month, however many vendors supply it.
2. A feed contained in one already charged is never charged again, alone or in a bundle.
3. Every feed that someone may see in a month is charged, or is contained in one that is.
4. A closed declaration never changes.
5. A declaration's adjustments bring it exactly to the corrected count.
6. A withdrawal that's shown as a saving really lowers the count, by the amount shown.
7. Only a firm's administrators change its records, and no other firm sees them.
