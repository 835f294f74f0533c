
4097384311 2896 8 2 2090
