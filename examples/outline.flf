flf2a$ 7 6 13 15 2 0 143
Outline, a sample font of capitals and digits that was drawn for this project.
Its O and 0 are alike, to show how an ambiguous banner is flagged.
$$$@
$$$@
$$$@
$$$@
$$$@
$$$@
$$$@@
 _ @
| |@
| |@
|_|@
 _ @
|_|@
   @@
@
@
@
@
@
@
@@
@
@
@
@
@
@
@@
@
@
@
@
@
@
@@
@
@
@
@
@
@
@@
@
@
@
@
@
@
@@
 _ @
| |@
|_|@
   @
   @
   @
   @@
@
@
@
@
@
@
@@
@
@
@
@
@
@
@@
@
@
@
@
@
@
@@
       @
   _   @
 _| |_ @
|_   _|@
  |_|  @
       @
       @@
   @
   @
   @
   @
 _ @
| |@
|_|@@
     @
     @
 ___ @
|___|@
     @
     @
     @@
   @
   @
   @
   @
 _ @
|_|@
   @@
     _ @
   _| |@
  |  _|@
 _| |  @
|  _|  @
|_|    @
       @@
 _____ @
|  _  |@
| | | |@
| | | |@
| |_| |@
|_____|@
       @@
 ___   @
|_  |  @
  | |  @
  | |  @
 _| |_ @
|_____|@
       @@
 _____ @
|___  |@
 ___| |@
|  ___|@
| |___ @
|_____|@
       @@
 _____ @
|___  |@
   _| |@
  |_  |@
 ___| |@
|_____|@
       @@
 _   _ @
| | | |@
| |_| |@
|___  |@
    | |@
    |_|@
       @@
 _____ @
|  ___|@
| |___ @
|_    |@
 _|  _|@
|___|  @
       @@
 _____ @
|  ___|@
| |___ @
|  _  |@
| |_| |@
|_____|@
       @@
 _____ @
|___  |@
   _| |@
  |  _|@
  | |  @
  |_|  @
       @@
 _____ @
|  _  |@
| |_| |@
|  _  |@
| |_| |@
|_____|@
       @@
 _____ @
|  _  |@
| |_| |@
|___  |@
 ___| |@
|_____|@
       @@
   @
 _ @
|_|@
 _ @
|_|@
   @
   @@
@
@
@
@
@
@
@@
@
@
@
@
@
@
@@
@
@
@
@
@
@
@@
@
@
@
@
@
@
@@
@
@
@
@
@
@
@@
@
@
@
@
@
@
@@
 _____ @
|  _  |@
| |_| |@
|  _  |@
| | | |@
|_| |_|@
       @@
 _____   @
|  _  |_ @
| |_|  _|@
|  _  |_ @
| |_|  _|@
|_____|  @
         @@
 _____ @
|  ___|@
| |    @
| |    @
| |___ @
|_____|@
       @@
 _____   @
|  _  |_ @
| | |_  |@
| |  _| |@
| |_|  _|@
|_____|  @
         @@
 _____ @
|  ___|@
| |_   @
|  _|  @
| |___ @
|_____|@
       @@
 _____ @
|  ___|@
| |_   @
|  _|  @
| |    @
|_|    @
       @@
 _______ @
|  _____|@
| |  ___ @
| | |_  |@
| |___| |@
|_______|@
         @@
 _   _ @
| | | |@
| |_| |@
|  _  |@
| | | |@
|_| |_|@
       @@
 _____ @
|_   _|@
  | |  @
  | |  @
 _| |_ @
|_____|@
       @@
     _ @
    | |@
    | |@
 _  | |@
| |_| |@
|_____|@
       @@
 _   ___ @
| |_|  _|@
|    _|  @
|   |_   @
|  _  |_ @
|_| |___|@
         @@
 _     @
| |    @
| |    @
| |    @
| |___ @
|_____|@
       @@
 ___   ___ @
|   |_|   |@
|  _   _  |@
| | |_| | |@
| |     | |@
|_|     |_|@
           @@
 ___   _ @
|   | | |@
|   |_| |@
|  _    |@
| | |   |@
|_| |___|@
         @@
 _____ @
|  _  |@
| | | |@
| | | |@
| |_| |@
|_____|@
       @@
 _____ @
|  _  |@
| |_| |@
|  ___|@
| |    @
|_|    @
       @@
 _____ @
|  _  |@
| | | |@
| | | |@
| |_| |@
|___  |@
    |_|@@
 _____   @
|  _  |  @
| |_| |_ @
|  ___  |@
| |   | |@
|_|   |_|@
         @@
 _____ @
|  ___|@
| |___ @
|___  |@
 ___| |@
|_____|@
       @@
 _____ @
|_   _|@
  | |  @
  | |  @
  | |  @
  |_|  @
       @@
 _   _ @
| | | |@
| | | |@
| | | |@
| |_| |@
|_____|@
       @@
 _   _ @
| | | |@
| | | |@
| |_| |@
|_   _|@
  |_|  @
       @@
 _       _ @
| |     | |@
| |  _  | |@
| |_| |_| |@
|    _    |@
|___| |___|@
           @@
 _   _ @
| |_| |@
|_   _|@
 _| |_ @
|  _  |@
|_| |_|@
       @@
 _   _ @
| | | |@
| |_| |@
|_   _|@
  | |  @
  |_|  @
       @@
 _____ @
|_    |@
 _|  _|@
|  _|  @
| |___ @
|_____|@
       @@
@
@
@
@
@
@
@@
@
@
@
@
@
@
@@
@
@
@
@
@
@
@@
@
@
@
@
@
@
@@
@
@
@
@
@
@
@@
@
@
@
@
@
@
@@
 _____ @
|  _  |@
| |_| |@
|  _  |@
| | | |@
|_| |_|@
       @@
 _____   @
|  _  |_ @
| |_|  _|@
|  _  |_ @
| |_|  _|@
|_____|  @
         @@
 _____ @
|  ___|@
| |    @
| |    @
| |___ @
|_____|@
       @@
 _____   @
|  _  |_ @
| | |_  |@
| |  _| |@
| |_|  _|@
|_____|  @
         @@
 _____ @
|  ___|@
| |_   @
|  _|  @
| |___ @
|_____|@
       @@
 _____ @
|  ___|@
| |_   @
|  _|  @
| |    @
|_|    @
       @@
 _______ @
|  _____|@
| |  ___ @
| | |_  |@
| |___| |@
|_______|@
         @@
 _   _ @
| | | |@
| |_| |@
|  _  |@
| | | |@
|_| |_|@
       @@
 _____ @
|_   _|@
  | |  @
  | |  @
 _| |_ @
|_____|@
       @@
     _ @
    | |@
    | |@
 _  | |@
| |_| |@
|_____|@
       @@
 _   ___ @
| |_|  _|@
|    _|  @
|   |_   @
|  _  |_ @
|_| |___|@
         @@
 _     @
| |    @
| |    @
| |    @
| |___ @
|_____|@
       @@
 ___   ___ @
|   |_|   |@
|  _   _  |@
| | |_| | |@
| |     | |@
|_|     |_|@
           @@
 ___   _ @
|   | | |@
|   |_| |@
|  _    |@
| | |   |@
|_| |___|@
         @@
 _____ @
|  _  |@
| | | |@
| | | |@
| |_| |@
|_____|@
       @@
 _____ @
|  _  |@
| |_| |@
|  ___|@
| |    @
|_|    @
       @@
 _____ @
|  _  |@
| | | |@
| | | |@
| |_| |@
|___  |@
    |_|@@
 _____   @
|  _  |  @
| |_| |_ @
|  ___  |@
| |   | |@
|_|   |_|@
         @@
 _____ @
|  ___|@
| |___ @
|___  |@
 ___| |@
|_____|@
       @@
 _____ @
|_   _|@
  | |  @
  | |  @
  | |  @
  |_|  @
       @@
 _   _ @
| | | |@
| | | |@
| | | |@
| |_| |@
|_____|@
       @@
 _   _ @
| | | |@
| | | |@
| |_| |@
|_   _|@
  |_|  @
       @@
 _       _ @
| |     | |@
| |  _  | |@
| |_| |_| |@
|    _    |@
|___| |___|@
           @@
 _   _ @
| |_| |@
|_   _|@
 _| |_ @
|  _  |@
|_| |_|@
       @@
 _   _ @
| | | |@
| |_| |@
|_   _|@
  | |  @
  |_|  @
       @@
 _____ @
|_    |@
 _|  _|@
|  _|  @
| |___ @
|_____|@
       @@
@
@
@
@
@
@
@@
@
@
@
@
@
@
@@
@
@
@
@
@
@
@@
@
@
@
@
@
@
@@
