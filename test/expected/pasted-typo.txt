sweater-chart: p.txt:8: body: the chest for L is below the one before it, but sizes go smallest first
