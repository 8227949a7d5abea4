sweater-chart: p.txt:7: body: the chest for M is below the one before it, but sizes go smallest first
