// The players of the sample that the page opens on, in score order.
export const players = "Mara Tobias Flute Oboe Clarinet Horn Trumpet Trombone Drums Piano Violin Cello".split(" ");
