:,ÞÙ›‘m^™àÏŠ’¨´$¡õ(Šæ~_þ'0ƒ t¯#