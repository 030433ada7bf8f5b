student,rank,subjects,interests
Li Wei,8200,physics;chemistry;biology,computing;engineering
Chen Yu,3950,history;politics;biology,law
Wang Fang,42000,history;politics;biology,
