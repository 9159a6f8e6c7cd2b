grain,kg,per
rice,35,household
rice,5,person
