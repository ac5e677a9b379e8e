variety,warmth
Athena,620
Red Naomi,740
