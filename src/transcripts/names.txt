> did he make a declaration of love?
  4. The captain swears undying love to the heroine. [3b 1b]
 12. The captain is in love with the heroine. Well, who wouldn't be?
     [3a-b 1b 3c 4a]

> is the vicar his rival?
"What vicar? I saw no vicar."

> tell me about the vicar
"I don't follow, dear." Type help for the commands, and some questions.

> does she love her microphone?
 11. The heroine is in love with the microphone. Tall, dark, and such a good
     listener. [1b 3c 4a]

> what are he, she and the butler holding?
 10. The ring passes from the butler to the heroine. [9b 6a]

> who has the flower?
"What flower? I saw no flower."

> does the girl love the boom?
"Yes, dear."
 11. The heroine is in love with the microphone. Tall, dark, and such a good
     listener. [1b 3c 4a]

> who does she love in the picture?
 11. The heroine is in love with the microphone. Tall, dark, and such a good
     listener. [1b 3c 4a]

> order 1a 10a
Your cut (2 beats): 1a 10a

> does he love her?
"Whom do you mean by 'he', dear?"

> who is his love?
"Whom do you mean by 'his', dear?"

