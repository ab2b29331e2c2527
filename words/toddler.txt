a all and are bed big blue book box can cave daddy dark do fox go in is it little look no not on
the three under up you your
