{"election":{"candidates":["Ann","Bo","Cy","Di","Ed","Flo"],"bundles":[{"name":"north","ballots":8,"sha256":"05f8183db8d74b2896c7b48cd6a446967855ad6e1db807193c12b620cae0da03"},{"name":"south","ballots":8,"sha256":"f5430d7f4c19398333bee242a509337f663dc51977b69de8d84459762ef03e2d"}],"cast":16,"id":"369b3fd5193f94fdc9b47366f599853d"},"rounds":[{"postings":[{"teller":"Pat","tally":{"votes":[3,2,1,1,0,1],"exhausted":0,"invalid":0}},{"teller":"Pat","tally":{"votes":[2,2,2,1,1,0],"exhausted":0,"invalid":0}}],"totals":{"votes":[5,4,3,2,1,1],"exhausted":0,"invalid":0},"reconciled_by":"Pat"},{"postings":[{"teller":"Pat","tally":{"votes":[3,2,1,1,1,0],"exhausted":0,"invalid":0}},{"teller":"Pat","tally":{"votes":[2,2,2,1,1,0],"exhausted":0,"invalid":0}}],"totals":{"votes":[5,4,3,2,2,0],"exhausted":0,"invalid":0},"reconciled_by":"Pat"},{"postings":[{"teller":"Sam","tally":{"votes":[3,2,1,1,0,0],"exhausted":1,"invalid":0}},{"teller":"Sam","tally":{"votes":[3,2,2,1,0,0],"exhausted":0,"invalid":0}}],"totals":{"votes":[6,4,3,2,0,0],"exhausted":1,"invalid":0},"reconciled_by":"Sam"}],"dropped":[5,4,3],"slots":[{"posted":{"teller":"Sam","tally":{"votes":[3,2,2,0,0,0],"exhausted":1,"invalid":0}}},"waiting"],"tickets_issued":8,"lapsed":[{"ticket":{"number":8,"teller":"Sam","round":4,"bundle":1,"attempt":0},"reason":"left"}],"minutes":[{"place":{"bundle":1,"line":8},"quoted":"Ed > Ann","act":{"challenged":"Pat"},"stage":{"attempt":0,"rounds":3,"dropped":3}}],"earlier":[]}