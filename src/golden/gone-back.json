{"election":{"candidates":["Ann","Bo","Cy"],"bundles":[{"name":"east","ballots":6,"sha256":"ea3146d56721a177632d778d4e8d55854f368a4d6e127d9d2b6eff6191d981f9"},{"name":"west","ballots":6,"sha256":"5514455e89c93d6a01796ad8a9aff0ac992f428096e81e28b0d8b776c80555d3"}],"cast":12,"id":"c364f6e893edb10011a15a76f699403d"},"rounds":[{"postings":[{"teller":"Pat","tally":{"votes":[2,1,2],"exhausted":0,"invalid":1}},{"teller":"Pat","tally":{"votes":[3,2,1],"exhausted":0,"invalid":0}}],"totals":{"votes":[5,3,3],"exhausted":0,"invalid":1},"reconciled_by":"Pat"}],"dropped":[1],"slots":["waiting","waiting"],"tickets_issued":4,"lapsed":[],"minutes":[{"place":{"bundle":1,"line":5},"quoted":"Bo > Ann","act":{"reads":{"ranked":[1,2]}},"stage":{"attempt":0,"rounds":2,"dropped":1}}],"earlier":[{"rounds":[{"postings":[{"teller":"Pat","tally":{"votes":[2,1,2],"exhausted":0,"invalid":1}},{"teller":"Pat","tally":{"votes":[3,2,1],"exhausted":0,"invalid":0}}],"totals":{"votes":[5,3,3],"exhausted":0,"invalid":1},"reconciled_by":"Pat"},{"postings":[{"teller":"Pat","tally":{"votes":[2,0,3],"exhausted":0,"invalid":1}},{"teller":"Pat","tally":{"votes":[4,0,1],"exhausted":1,"invalid":0}}],"totals":{"votes":[6,0,4],"exhausted":1,"invalid":1},"reconciled_by":"Pat"}],"dropped":[1],"kept":1}]}