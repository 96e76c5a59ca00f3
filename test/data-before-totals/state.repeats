‘ล๘kยp[xh9Yห	üฦ	=ี๎ญm9-Ldปัปฤ5*@