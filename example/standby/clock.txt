Town clock is right again

After six years of running four minutes fast, the town clock has been mended.

ENDS
