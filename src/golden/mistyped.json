{"election":{"candidates":["Ann","Bo","Cy"],"bundles":[{"name":"east","ballots":5,"sha256":"e7ce7c4425047b45ade9d294f4b281feb701e1fada3f752b799fd6b33cd596e7"},{"name":"west","ballots":7,"sha256":"e7bd8e37f23387813cd839d04a8486c0cb3859dba222d710ae40cad542fa25cf"},{"name":"post","ballots":2,"sha256":"bed68af6e87fa98f9deccc18f4f93b881808f87b749cd12fabcb57df92d9685e"}],"cast":14,"id":"d367a529ea8c614c2269c113dea19b63"},"rounds":[{"postings":[{"teller":"Pat","tally":{"votes":[2,1,1],"exhausted":0,"invalid":1}},{"teller":"Pat","tally":{"votes":[3,3,1],"exhausted":0,"invalid":0}},{"teller":"Pat","tally":{"votes":[1,1,0],"exhausted":0,"invalid":0}}],"totals":{"votes":[6,5,2],"exhausted":0,"invalid":1},"reconciled_by":"Pat"}],"dropped":[2],"slots":[{"posted":{"teller":"Pat","tally":{"votes":[2,2,0],"exhausted":0,"invalid":1}}},{"posted":{"teller":"Pat","tally":{"votes":[3,3,0],"exhausted":1,"invalid":0}}},"waiting"],"tickets_issued":6,"lapsed":[{"ticket":{"number":6,"teller":"Pat","round":2,"bundle":2},"reason":"left"}]}