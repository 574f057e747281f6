.lines { min-height: 8rem; max-height: 14rem; }
