# Three households each have two personal accounts and a joint one, which start on different nodes.
node east 4
node west 4
node north 4

row ann    east  100
row al     west  100
row lees   north 0
row bo     west  100
row bea    north 100
row kims   east  0
row cy     north 100
row cleo   east  100
row roys   west  0

txn transfer kims bea 25
txn transfer al lees 30; transfer ann lees 30
txn add bea 10; read kims
txn transfer ann al 5
txn add bo 10; read kims
txn add ann 10; read lees
txn add al 10; read lees
txn transfer bo bea 5
txn add cleo 10; read roys
txn add al 10; read lees
txn transfer bo cy 15
txn transfer cy cleo 45
txn add al 10; read lees
txn add bea 10; read kims
txn add cleo 10; read roys
txn transfer ann al 45
txn add bea 10; read kims
txn transfer cleo cy 5
txn transfer al lees 30; transfer ann lees 30
txn transfer bo cy 15
txn add cleo 10; read roys
txn transfer lees ann 25
txn transfer bo bea 5
txn transfer roys cleo 25
