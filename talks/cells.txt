Good morning, everyone. Today we are going to talk about the cell membrane, and about why the cell
membrane is so important. Think of it as a border. It keeps the inside in and the outside out, but
it also has to let the right things through.

The cell membrane is made of two layers of fat. Small molecules, for example oxygen, slip straight
through. Large molecules can't, and charged molecules can't either. They need help, and that help
comes from a transport protein. A transport protein sits in the cell membrane like a door in a wall.

Now, which way do the molecules go? Left alone, they move down the concentration gradient. In other
words, they move from where there are many to where there are few. This is called diffusion, and it
is important because diffusion costs the cell no energy at all.

But sometimes the cell needs to push molecules up the concentration gradient. For example, a nerve
cell pushes sodium out, even though there is already more sodium outside. That is called active
transport, and active transport takes energy. In other words, the cell has to pay.

Where does the energy come from? It comes from the mitochondria. The mitochondria have a membrane of
their own, and they build a concentration gradient across it, like water behind a dam. So a cell
that does a lot of active transport, for example a kidney cell, is packed with mitochondria.

So remember three things. Diffusion goes down the concentration gradient, and it is free. Active
transport goes up the concentration gradient, and it needs a transport protein. And the mitochondria
pay the bill. Next week, we are going to talk about what happens when the cell membrane fails.
