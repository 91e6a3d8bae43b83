{"election":{"candidates":["Ann","Bo","Cy"],"bundles":[{"name":"east","ballots":6,"sha256":"7c4804f74bf8c5188d68af7a9a131c9f4d10d0afe17c584ef19f86fd9b0b2138"},{"name":"west","ballots":7,"sha256":"e7bd8e37f23387813cd839d04a8486c0cb3859dba222d710ae40cad542fa25cf"}],"cast":13},"rounds":[{"postings":[{"teller":"Pat","tally":{"votes":[2,1,2],"exhausted":0,"invalid":1}},{"teller":"Pat","tally":{"votes":[3,3,1],"exhausted":0,"invalid":0}}],"totals":{"votes":[5,4,3],"exhausted":0,"invalid":1},"reconciled_by":"Pat"},{"postings":[{"teller":"Pat","tally":{"votes":[2,3,0],"exhausted":0,"invalid":1}},{"teller":"Pat","tally":{"votes":[3,3,0],"exhausted":1,"invalid":0}}],"totals":{"votes":[5,6,0],"exhausted":1,"invalid":1},"reconciled_by":"Pat"}],"dropped":[2],"slots":["waiting","waiting"],"tickets_issued":4,"lapsed":[]}