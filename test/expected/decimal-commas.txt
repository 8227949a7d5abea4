sweater-chart: p.txt:5: least ease: a comma between digits is unclear, so use a decimal point, or a space after the comma
