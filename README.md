# The Repeatable Tavern Cardsharp

A command that learns Brim, an invented bluffing game, and then deals you in.

    stet build -o tmp/cardsharp
    tmp/cardsharp rules
