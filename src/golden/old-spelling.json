{"election":{"candidates":["Yılmaz","Sıla","Sila"],"bundles":[{"name":"east","ballots":7,"sha256":"08812c4973be3f028aba3e052ed562be24a330d9ae98a48dd515e0f4f4b4aec6"}],"cast":7,"id":"f4b478c0b8e4dfeacaaa08248809a10a"},"rounds":[{"postings":[{"teller":"Pat","tally":{"votes":[0,2,1],"exhausted":0,"invalid":4}}],"totals":{"votes":[0,2,1],"exhausted":0,"invalid":4},"reconciled_by":"Pat"}],"dropped":[],"slots":["waiting"],"tickets_issued":1,"lapsed":[],"minutes":[],"earlier":[]}