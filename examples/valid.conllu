# sent_id = es-1
# text = Vengo del mar azul.
1	Vengo	venir	VERB	_	Mood=Ind|Number=Sing|Person=1	0	root	_	_
2-3	del	_	_	_	_	_	_	_	_
2	de	de	ADP	_	_	4	case	_	_
3	el	el	DET	_	Definite=Def|PronType=Art	4	det	_	_
4	mar	mar	NOUN	_	Number=Sing	1	obl	_	_
5	azul	azul	ADJ	_	Number=Sing	4	amod	_	SpaceAfter=No
6	.	.	PUNCT	_	_	1	punct	_	_

# sent_id = en-1
# text = Sue likes coffee and Bill tea
1	Sue	Sue	PROPN	NNP	_	2	nsubj	2:nsubj	_
2	likes	like	VERB	VBZ	Tense=Pres	0	root	0:root	_
3	coffee	coffee	NOUN	NN	_	2	obj	2:obj	_
4	and	and	CCONJ	CC	_	5	cc	5.1:cc	_
5	Bill	Bill	PROPN	NNP	_	2	conj	5.1:nsubj	_
5.1	likes	like	VERB	VBZ	_	_	_	2:conj	CopyOf=2
6	tea	tea	NOUN	NN	_	5	orphan	5.1:obj	_

