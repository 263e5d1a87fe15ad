# sent_id = en-2
# text = Dogs bark.
1	Dogs	dog	NOUN	_	_	2	nsubj	_	_
2	bark	bark	VERB	_	_	0	root	_	_
3	.	.	PUNCT	_	_	2	punct	_	_

# sent_id = es-2
# text = Voy al mar
1	Voy	ir	VERB	_	_	0	root	_	_
2-3	al	_	_	_	_	_	_	_	_
2	a	a	ADP	_	_	4	case	_	_
3	el	el	DET	_	_	4	det	_	_
4	mar	mar	NOUN	_	_	2-3	obl	_	_

# sent_id = en-3
# text = See the sea
1	See	see	VERB	_	_	0	root	_	_
2	the	the	DET	_	_	3	det	_	_
3	sea	sea	NOUN	_	_	2	obj	_	_

