book=eyJ0aXRsZSI6Ik1vb25yaXNlIiwicGFnZXMiOlt7ImZyZXNoIjpbInRoZSIsIm1vb24iLCJhbWJlciIsInNpbmdzIl0sImdvYWwiOnsidG9fc2F2ZSI6WyJteSIsImhlciIsIm1hbiIsIm1vb24iLCJuZWFyIiwicGFzdCIsInBsYWluIiwicXVpZXQiLCJzZWNyZXQiLCJzaGFkb3dzIiwic2hpcHMiLCJzaWx2ZXIiLCJzaW5ncyIsInNsb3ciLCJzbW9vdGgiLCJzdGFycyIsInR1cm5zIiwidW5kZXIiLCJ3YXJtIl0sInRvX2xvc2UiOlsiYW1iZXIiLCJiZWFycyJdfSwibm90ZSI6IiJ9LHsiZnJlc2giOlsidW5kZXIiLCJjb2xkIiwic3RhcnMiXSwiZ29hbCI6eyJ0b19zYXZlIjpbInN0YXJzIl0sInRvX2xvc2UiOlsiY29sZCJdfSwibm90ZSI6IiJ9XX0
private-9a2db20d9f3952d5d3fbe18857e8431687cfd1a7040efaa5e2112c50904a426b
