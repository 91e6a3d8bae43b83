{"election":{"candidates":["Ann","Bo","Cy"],"bundles":[{"name":"east","ballots":6,"sha256":"ea3146d56721a177632d778d4e8d55854f368a4d6e127d9d2b6eff6191d981f9"},{"name":"west","ballots":6,"sha256":"5514455e89c93d6a01796ad8a9aff0ac992f428096e81e28b0d8b776c80555d3"}],"cast":12,"id":"b000dd4efe843db9168a8a1364a16391"},"rounds":[{"postings":[{"teller":"Pat","tally":{"votes":[2,1,2],"exhausted":0,"invalid":1}},{"teller":"Pat","tally":{"votes":[3,2,1],"exhausted":0,"invalid":0}}],"totals":{"votes":[5,3,3],"exhausted":0,"invalid":1},"reconciled_by":"Pat"}],"dropped":[1],"slots":[{"posted":{"teller":"Pat","tally":{"votes":[2,0,3],"exhausted":0,"invalid":1}}},"waiting"],"tickets_issued":4,"lapsed":[{"ticket":{"number":4,"teller":"Pat","round":2,"bundle":1,"attempt":0},"reason":"left"}],"minutes":[],"earlier":[]}