public class Results {
  public static void main(String[] args) {
    String name = "Amaka";
    int[] units = {3, 2, 3};
    int[] grades = {5, 3, 4};
    int points = 0;
    int load = 0;

    System.out.println("1) First term");
    System.out.println("Name: " + name);

    // Weigh each grade by its units :)
    for (int i = 0; i < 3; i++) {
      points += units[i] * grades[i];
      load += units[i];
    }

    double gpa = points / load;
    System.out.println("GPA: " + gpa);
    if (gpa >= 4.5) {
      System.out.println("First class :}");
    } else {
      System.out.println("Keep going!");
    }
  }
}
