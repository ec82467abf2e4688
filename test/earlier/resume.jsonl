{"command":["./tilesplit","tile","dominoes.txt"],"search_name":"polyominoes-11c5d2347957f09c564e2d7d49a5c93d","branches":[{"prefix":[],"skipped":[[0],[1,0]],"state":{"finished":["nodes=20916984","tilings=3471596"]}},{"prefix":[0],"skipped":[],"state":"waiting"},{"prefix":[1,0],"skipped":[],"state":{"assigned":0}}]}
"681830c9946098b81310d013688b18e6a851ffcdb312b0565c6c4742011e0904"
