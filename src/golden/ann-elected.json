{"election":{"candidates":["Ann","Bo","Cy"],"bundles":[{"name":"east","ballots":6,"sha256":"a112142cd2cb1f24abafa2422a7dea25e6848ed350248a7a772bb2554d2bf407"},{"name":"west","ballots":7,"sha256":"e7bd8e37f23387813cd839d04a8486c0cb3859dba222d710ae40cad542fa25cf"}],"cast":13,"id":"2d5af9ca4314ec20492c588b508b691e"},"rounds":[{"postings":[{"teller":"Pat","tally":{"votes":[2,1,2],"exhausted":0,"invalid":1}},{"teller":"Pat","tally":{"votes":[3,3,1],"exhausted":0,"invalid":0}}],"totals":{"votes":[5,4,3],"exhausted":0,"invalid":1},"reconciled_by":"Pat"},{"postings":[{"teller":"Pat","tally":{"votes":[3,2,0],"exhausted":0,"invalid":1}},{"teller":"Pat","tally":{"votes":[3,3,0],"exhausted":1,"invalid":0}}],"totals":{"votes":[6,5,0],"exhausted":1,"invalid":1},"reconciled_by":"Pat"}],"dropped":[2],"slots":["waiting","waiting"],"tickets_issued":4,"lapsed":[]}