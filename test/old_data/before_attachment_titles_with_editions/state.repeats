ײ…Xֹ₪e²EׁB³zÜu(©ß-¢'עם? ·ˆ±<ƒuxN