# Notes

## Open questions about the spec
- **What happens after the last supplied window?** The plan ends with its last sunlight or contact
  window, and nothing is projected past that. A picture near the end can use charge that the next
  night needs, and the next batch of windows is then refused until something is dropped. Loading
  windows well past what's being sold avoids that.
- **Who may remove a picture?** Only the person who sold it. Otherwise anyone could get around
  rule 3 by removing a colleague's picture first. Everyone may change windows and the satellite.
- **Which picture goes down first?** The oldest. An urgent one doesn't jump the queue.

## Rules that must always hold
1. The committed plan never drains the battery below its reserve, at any moment.
2. The committed plan never overfills storage, at any moment.
3. A promised picture reaches the ground by its due time. No contact can be removed if that would
   make one late.
4. Bytes captured always equal bytes delivered plus bytes still aboard.
5. Each picture is taken while its target is in view, with time to turn from the one before.
6. Nobody sees my draft until I commit it. It's then saved whole or not at all, and it never undoes
   what someone else has committed.
7. What the satellite has already begun can't be changed.
