#include <stdio.h>
#define PER_STOP 200

int main(void) {
    int stops, student;

    printf("a) How many stops? ");
    scanf("%d", &stops);
    printf("b) Student? [1 or 0] ");
    scanf("%d", &student);

    int fare = stops * PER_STOP;
    /* if (stops > 9) { */
    if (student = 1) {
        fare = fare / 2;
    }

    printf("Pay %d naira\n", fare);
    return 0;
}
