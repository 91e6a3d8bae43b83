{"election":{"candidates":["Ann","Bo","Cy"],"bundles":[{"name":"hall","ballots":7,"sha256":"3fa962c1c027ca213bf2c3c0d706e620a5e042dab63ee8f8ad9a3e135834421a"}],"cast":7,"id":"9a5b48086363ea92149dff4031b0a028","spelling":"lenient"},"rounds":[{"postings":[{"teller":"Pat","tally":{"votes":[3,2,2],"exhausted":0,"invalid":0}}],"totals":{"votes":[3,2,2],"exhausted":0,"invalid":0},"reconciled_by":"Pat"}],"dropped":[],"slots":["waiting"],"tickets_issued":1,"lapsed":[],"minutes":[{"place":{"bundle":0,"line":7},"quoted":"Cy","act":{"challenged":"Lee"},"stage":{"attempt":0,"rounds":1,"dropped":0}}],"earlier":[]}