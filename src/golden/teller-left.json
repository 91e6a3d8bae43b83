{"election":{"candidates":["Ann","Bo","Cy"],"bundles":[{"name":"east","ballots":4,"sha256":"6316cf93f9d46e81a689a2e157c7c783e5c14ca94ec84f4b559ade1aebc00f89"},{"name":"west","ballots":2,"sha256":"5db7e4f568668b908d544d79a2963991880af6ce326ac18b8441acfc39170fe9"}],"cast":6,"id":"3b0c51d35b0996b5e7676a47942e244a","spelling":"lenient"},"rounds":[],"dropped":[],"slots":[{"claimed":{"number":1,"teller":"Pat","round":1,"bundle":0,"attempt":0}},"waiting"],"tickets_issued":1,"lapsed":[],"minutes":[],"earlier":[]}