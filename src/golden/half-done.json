{"election":{"candidates":["Ann","Bo","Cy"],"bundles":[{"name":"east","ballots":6,"sha256":"7c4804f74bf8c5188d68af7a9a131c9f4d10d0afe17c584ef19f86fd9b0b2138"},{"name":"west","ballots":7,"sha256":"aa8e4bd404d8ce7a86977b872e657419464989b1305b45da20999cc735d4c349"}],"cast":13},"rounds":[{"postings":[{"teller":"Sam","tally":{"votes":[2,1,2],"exhausted":0,"invalid":1}},{"teller":"Sam","tally":{"votes":[3,3,1],"exhausted":0,"invalid":0}}],"totals":{"votes":[5,4,3],"exhausted":0,"invalid":1},"reconciled_by":"Sam"}],"dropped":[2],"slots":[{"posted":{"teller":"Sam","tally":{"votes":[2,3,0],"exhausted":0,"invalid":1}}},{"claimed":{"number":7,"teller":"Sam","round":2,"bundle":1}}],"tickets_issued":7,"lapsed":[{"ticket":{"number":1,"teller":"Pat","round":1,"bundle":0},"reason":"disputed"},{"ticket":{"number":2,"teller":"Pat","round":1,"bundle":1},"reason":"left"},{"ticket":{"number":6,"teller":"Sam","round":2,"bundle":1},"reason":"reassigned"}]}