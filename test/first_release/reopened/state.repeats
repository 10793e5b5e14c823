¥½dé#w­Æ@ñ>Èƒû‰ª^ÚCımÃ¨uÎ	 œa»A
