# Notes

## Open questions about the spec
1. **How large is the year's free allowance?** The spec doesn't say. Here it's the contract's
   `free_rate` times all the premium paid by the day of the withdrawal, rounded down to the cent.
   What isn't used in a contract year is lost.
2. **Does a free amount use up a layer?** The spec counts it apart from the layer draws, so here it
   doesn't. That premium stays in its layer, and a later withdrawal draws it at that layer's rate.
3. **Can earnings be withdrawn?** The spec gives the service no interest or account value. So it
   refuses a withdrawal, or a quote, for more than was deposited less what was already withdrawn.
4. **May an adviser's tool ask about any contract?** The spec doesn't tie advisers to contracts, so
   any key can get a quote on any contract. A quote shows dates and amounts, and no names.
5. **How is a mistaken deposit or withdrawal corrected?** The spec has no reversal, so there's none.

## Rules that must always hold
1. I never get more free than what's left of this contract year's allowance, and I'm not charged
   while some of it is left.
2. A deposit of mine is drawn only after every older one is used up.
3. The free amount and the layer draws add up to exactly what I withdraw.
4. Each layer costs me its drawn amount times the rate for its completed years, rounded down to the
   cent.
5. Once a deposit or a withdrawal is saved, nobody is given a quote from before it.
6. No money is withdrawn twice, and what I was charged never changes afterward.
7. Only staff change a contract or read its history. A key can only ask for quotes.
